// Garments in the air, which show where each change of clothes has come from.
import ./garments { Garment }
import ./geometry { feet_at }
import ./hall { Hall }
import ./turn { Turn }
import ./wardrobe { GarmentArt }

pub view Flights(turn: Turn) {
  hall = turn.midway

  if turn.taken() is some((seat, garment)) {
    <g class="bagged"><Flight hall={hall} from={seat} to={hall.your_seat} garment={garment}/></g>
  }
  for imitation in turn.imitations key imitation {
    <g class="copied">
      for model in turn.models(imitation) {
        <Flight hall={hall} from={model} to={imitation.seat} garment={imitation.garment}/>
      }
    </g>
  }
}

view Flight(hall: Hall, from: Int, to: Int, garment: Garment) {
  (start, end) = (feet_at(hall.seats[from].place), feet_at(hall.seats[to].place))

  <g
    class="flight"
    data-route="{hall.seats[from].mark}{hall.seats[to].mark}"
    style.--from-x="{start.x}px"
    style.--from-y="{start.y}px"
    style.--to-x="{end.x}px"
    style.--to-y="{end.y}px"
    style.--column={Int(hall.seats[to].place.column)}
  >
    <GarmentArt garment={garment}/>
  </g>
}
