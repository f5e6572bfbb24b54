// How far each of your three garments has spread.
import ./garments { Slot, pajamas }
import ./hall { Hall }
import ./wardrobe { GarmentIcon }
import ./wording { capitalized, garment_name }

pub view Tallies(hall: Hall) {
  guests = hall.guest_count()

  <div class="tallies">
    <h3>"Get every guest into all three"</h3>
    for slot in Slot.all {
      garment = pajamas.garment(slot)
      (name, wearers) = (capitalized(garment_name(garment)), hall.wearers(garment))
      <div class="tally" class.complete={wearers == guests}>
        <GarmentIcon garment={garment}/>
        <span>{name}</span>
        <span class="pips" aria-hidden="true">
          for pip in 0..guests { <i class.filled={pip < wearers}></i> }
        </span>
        <span class="count">"{wearers} of {guests}"</span>
      </div>
    }
  </div>
}
