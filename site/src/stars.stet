import icons { Icon }
import ./rules/records { star_leads, stars_for }

pub view Stars(lead: Int) {
  live earned = stars_for(lead)

  <span class="stars" role="img" aria-label="{@earned} of {star_leads.size} stars">
    for star in 0..star_leads.size {
      <span class.earned={star < @earned}><Icon name={icons.star}/></span>
    }
  </span>
}
