// Drawings of people, who stand at the origin and are about 128 units tall.
import ./cast { Hair }
import ./garments { Attire, Garment }
import ./wardrobe { GarmentArt }

pub type Mood = haughty | content | mortified

pub view Figure(attire: Attire, hair: Hair, skin: Literal, hair_color: Literal, mood: Mood) {
  <g class="figure" style.--skin={skin} style.--hair={hair_color}>
    <HairBehind hair={hair}/>
    <circle class="skin" cx="-27" cy="-29" r="4.5"/>
    <circle class="skin" cx="27" cy="-29" r="4.5"/>
    <Worn garment={attire.garment(:outfit)}/>
    <Worn garment={attire.garment(:shoes)}/>
    <circle class="skin" cy="-75" r="20"/>
    <HairInFront hair={hair}/>
    <Face mood={mood}/>
    <Worn garment={attire.garment(:hat)}/>
  </g>
}

view Worn(garment: Garment) {
  <g class="worn" key={garment.style} data-slot={garment.slot.name} data-style={garment.style.name}>
    <GarmentArt garment={garment}/>
  </g>
}

view Face(mood: Mood) {
  <g class="face {mood.name}">
    <ellipse class="cheek" cx="-12.5" cy="-69" rx="4" ry="2.6"/>
    <ellipse class="cheek" cx="12.5" cy="-69" rx="4" ry="2.6"/>
    match mood {
      :content => <path class="line" d="M-11-77q3.5 4 7 0M4-77q3.5 4 7 0M-4-65q4 4 8 0"/>
      :haughty => {
        <Eyes/>
        <path class="line" d="M-3-63q3-1.5 6 0"/>
      }
      :mortified => {
        <Eyes/>
        <path class="line" d="M-6-63l3-2l3 2l3-2l3 2"/>
      }
    }
  </g>
}

view Eyes() {
  <circle class="eye" cx="-7.5" cy="-76" r="4.6"/>
  <circle class="eye" cx="7.5" cy="-76" r="4.6"/>
  <path class="pupils" d="M-7.5-76v.1M7.5-76v.1"/>
}

view HairBehind(hair: Hair) {
  match hair {
    :long => <path class="hair" d="M-19-88Q-29-72-26-52H26Q29-72 19-88Z"/>
    :bun => {
      <circle class="hair" cx="-21" cy="-74" r="8"/>
      <circle class="hair" cx="21" cy="-74" r="8"/>
    }
    :curls => for y in [-61, -71, -81] {
      <circle class="hair" cx="-20" cy={y} r="6.5"/>
      <circle class="hair" cx="20" cy={y} r="6.5"/>
    }
    :short | :beard | :moustache => <path class="hair" d="M-20-89Q-26-80-20-70H20Q26-80 20-89Z"/>
  }
}

view HairInFront(hair: Hair) {
  if hair == :beard {
    <path class="hair" d="M-20-73Q-20-50 0-46Q20-50 20-73Q14-64 7-68Q0-71-7-68Q-14-64-20-73Z"/>
  } else if hair == :moustache {
    <path
      class="hair"
      d="M0-70Q-7-72-10-68Q-14-66-17-70Q-15-62-6-65Q-2-66 0-68Q2-66 6-65Q15-62 17-70Q14-66 10-68Q7-72 0-70Z"
    />
  }
}
