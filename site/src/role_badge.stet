// The mark beside the name of an admin or a moderator.
import icons { Icon }
import ../../src/badges { Badge }

// No name can have its background, and a screen reader announces it as a picture and not as words.
pub view RoleBadge(badge: Badge?) {
  label = match badge {
    none => return
    some(:moderator) => "Moderator"
    some(:admin) => "Admin"
  }

  <span class="badge role-badge" role="img" aria-label="{label} badge">
    <Icon name={icons.shield_check}/>{label}
  </span>
}
