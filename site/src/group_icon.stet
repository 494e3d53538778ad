// Each group has an icon as well as a color, so that nothing depends on telling colors apart.
import icons { Icon }
import ../../share/group { Group }

pub view GroupIcon(group: Group) {
  <span class="group-icon group-{group.name}" aria-hidden="true">
    match group {
      :patients => <Icon name={icons.user_round}/>
      :caregivers => <Icon name={icons.heart_handshake}/>
      :clinicians => <Icon name={icons.stethoscope}/>
    }
  </span>
}
