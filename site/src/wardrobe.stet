// Drawings of the twelve garments. Each is placed as it's worn by someone standing at the origin.
import ./garments { Garment, Slot, Style }

pub view GarmentArt(garment: Garment) {
  <g class="garment {garment.style.name}">
    match garment.slot {
      :hat => <Hat style={garment.style}/>
      :outfit => <Outfit style={garment.style}/>
      :shoes => {
        <g transform="scale(-1 1)"><Shoe style={garment.style}/></g>
        <Shoe style={garment.style}/>
      }
    }
  </g>
}

// A garment by itself, centered on the origin and about 72 units across.
pub view LooseGarment(garment: Garment) {
  <g transform="translate(0 {-height_worn(garment.slot)})"><GarmentArt garment={garment}/></g>
}

pub view GarmentIcon(garment: Garment) {
  <svg class="garment-icon" viewBox="-38 -32 76 64" aria-hidden="true">
    <LooseGarment garment={garment}/>
  </svg>
}

// The y of a garment's middle, when it's worn.
pub table height_worn(slot: Slot) -> Int {
  :hat    => -103
  :outfit => -35
  :shoes  => -11
}

view Hat(style: Style) {
  match style {
    :bedtime => {
      <path
        class="cloth"
        d="M-20-90C-19-112-5-126 10-123C23-121 30-108 31-95C27-101 23-105 18-106L20-90Z"
      />
      <path class="stripe" d="M-15-103Q0-108 16-102M-8-114Q4-117 16-110M14-120L22-109"/>
      <path class="white" d="M-22-92Q0-100 22-92Q25-88 22-84Q0-91-22-84Q-25-88-22-92Z"/>
      <circle class="white" cx="31" cy="-91" r="5.5"/>
    }
    :noble => {
      <path class="cloth" d="M-19-94C-31-116-10-124 0-119C10-124 31-116 19-94Z"/>
      <circle class="gold" cy="-123" r="3.5"/>
      <path class="gold" d="M-20-92L-21-105L-11-98L0-108L11-98L21-105L20-92Z"/>
      <path class="white" d="M-21-94Q0-98 21-94Q24-90 21-85Q0-90-21-85Q-24-90-21-94Z"/>
      <path class="spots" d="M-13-92v2M0-93v2M13-92v2"/>
    }
    :military => {
      <path class="white" d="M2-113C0-124 8-130 15-128C14-121 10-116 7-111Z"/>
      <path class="cloth" d="M-35-85C-24-95-20-118 0-118C20-118 24-95 35-85Q0-95-35-85Z"/>
      <path class="braid" d="M-25-92C-18-101-15-113 0-113C15-113 18-101 25-92"/>
      <circle class="white" cy="-102" r="4.5"/>
    }
    :dandy => {
      <path class="cloth" d="M-15-91L-18-124Q0-129 18-124L15-91Z"/>
      <path class="plum" d="M-15.3-93L-16-102Q0-99 16-102L15.3-93Z"/>
      <path class="cloth" d="M-28-95Q0-90 28-95Q28-86 0-86Q-28-86-28-95Z"/>
    }
  }
}

view Outfit(style: Style) {
  match style {
    :bedtime => {
      <path class="cloth" d="M-17-30H17L18-9H2L0-22L-2-9H-18Z"/>
      <path class="stripe" d="M-13-26V-11M-6-26V-11M6-26V-11M13-26V-11"/>
      <path
        class="cloth"
        d="M-12-58Q-22-56-31-33L-22-29L-19-37V-25H19V-37L22-29L31-33Q22-56 12-58Z"
      />
      <path class="stripe" d="M-13-53V-27M-6-49V-27M6-49V-27M13-53V-27M-19-50L-26-33M19-50L26-33"/>
      <path class="white" d="M-12-58L-8-48L0-54L8-48L12-58Z"/>
      <path class="spots" d="M0-45v.1M0-38v.1M0-31v.1"/>
    }
    :noble => {
      <path class="cloth" d="M-13-58Q-26-46-30-12Q0-7 30-12Q26-46 13-58Z"/>
      <path class="white" d="M-5-46H5L6-10H-6Z"/>
      <path class="white" d="M-13-59Q-22-53-24-42Q0-34 24-42Q22-53 13-59Z"/>
      <path class="spots" d="M-16-48v3M-6-45v3M6-45v3M16-48v3M0-32v3M0-20v3"/>
    }
    :military => {
      <path class="white" d="M-15-28H15L16-9H3L0-22L-3-9H-16Z"/>
      <path
        class="cloth"
        d="M-12-58Q-22-56-31-33L-22-29L-18-38L-19-22H19L18-38L22-29L31-33Q22-56 12-58Z"
      />
      <path class="braid" d="M-9-47H9M-8-41H8M-7-35H7"/>
      <path
        class="gold"
        d="M-18-30H18V-26H-18ZM-12-58L-25-54L-25-48L-13-52ZM12-58L25-54L25-48L13-52Z"
      />
    }
    :dandy => {
      <path class="plum" d="M-13-56H13L15-9H3L0-22L-3-9H-15Z"/>
      <path
        class="cloth"
        d="M-9-58Q-22-56-31-33L-22-29L-19-37L-25-13Q-8-22-4-38ZM9-58Q22-56 31-33L22-29L19-37L25-13Q8-22 4-38Z"
      />
      <path class="white" d="M-7-57H7L4-47L0-42L-4-47Z"/>
    }
  }
}

// The shoe on the right of the picture. The other is its mirror image.
view Shoe(style: Style) {
  match style {
    :bedtime => {
      <path class="white" d="M17-10C12-23 20-25 21-11M22-10C23-24 31-21 26-8"/>
      <path class="cloth" d="M2-1Q0-12 10-12H19Q31-12 31-4Q31 2 24 2H5Q2 2 2-1Z"/>
      <path class="spots" d="M22-6v.1M27-6v.1"/>
    }
    :noble => {
      <path class="cloth" d="M3 2V-13H15Q18-8 24-7Q31-5 30 2H12L10-1L9 2Z"/>
      <rect class="gold" x="13" y="-11" width="7" height="7" rx="1.5"/>
    }
    :military => {
      <path class="cloth" d="M3 2L2-21H18L17-9Q30-8 29 2Z"/>
      <path class="braid" d="M4-17H16"/>
    }
    :dandy => {
      <path class="cloth" d="M3 2V-12H15Q20-5 26-7Q30-9 27-15Q38-12 33-3Q30 2 22 2Z"/>
      <circle class="plum" cx="26" cy="-16" r="3"/>
    }
  }
}
