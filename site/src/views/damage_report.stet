// Says which of the browser's saves couldn't be read, for as long as that's so.
import ../state/missed_balls
import ../state/profile

pub view DamageReport() {
  if profile.is_unreadable or missed_balls.is_unreadable {
    <div class="damage" role="alert">
      if profile.is_unreadable {
        <p>"Your saved settings, trophies and best rally couldn't be read."</p>
      }
      if missed_balls.is_unreadable { <p>"Your saved practice balls couldn't be read."</p> }
    </div>
  }
}
