// A thought bubble, with the garments that a guest is about to copy.
import ./garments { Garment }
import ./wardrobe { LooseGarment }

const spacing = 34

// It's drawn beside the head of someone who stands at the origin. It grows to the right, between
// the arrows, except at the edge of the picture, where it grows upward.
pub view Bubble(garments: [Garment], is_at_edge: Bool) {
  (across, up) = if is_at_edge { (0, spacing) } else { (spacing, 0) }
  extras = garments.size - 1

  <g class="bubble" class.welcome={garments.all(it => it.style == :bedtime)}>
    <circle cx="27" cy="-62" r="2.2"/>
    <circle cx="33" cy="-67" r="3.5"/>
    <rect
      x="36"
      y={-97 - extras * up}
      width={44 + extras * across}
      height={36 + extras * up}
      rx="16"
    />
    for i, garment in garments key garment {
      <g
        class="thought"
        data-slot={garment.slot.name}
        data-style={garment.style.name}
        transform="translate({58 + i * across} {-79 - i * up}) scale(0.5)"
      >
        <LooseGarment garment={garment}/>
      </g>
    }
  </g>
}
