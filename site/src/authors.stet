// How every screen names a post's author.
import icons { Icon }
import ../../src/roles { Badge }

table badge_label(badge: Badge) -> Str {
  :moderator => "Moderator"
  :lead      => "Lead"
}

// The badge comes first, so that no name can push it out of sight. A screen reader calls it a
// picture, which it never says of a name. `bdi` keeps a name from reordering what's around it.
pub view Author(name: Str, badge: Badge?) {
  <span class="author">
    if badge is some(role) {
      <span class="role-badge" role="img" aria-label="{badge_label(role)} badge">
        <Icon name={icons.shield_check}/>
        {badge_label(role)}
      </span>
    }
    <bdi>{name}</bdi>
  </span>
}
