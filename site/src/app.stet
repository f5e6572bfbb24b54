import ./floor { Floor }
import ./palace { rooms }

view Page() {
  <main class="light" style.display="grid" style.height="100dvh">
    <Floor hall={rooms[0].hall}/>
  </main>
}
