// A partner's name, with the icon for its kind.
import icons { Icon }
import ../../share/words { PartnerKind }

pub view PartnerLink(id: Str, name: Str, kind: PartnerKind) {
  <a class="partner-link" href="/partners/{id}">
    match kind {
      :library => <Icon name={icons.landmark}/>
      :school => <Icon name={icons.graduation_cap}/>
      :shop => <Icon name={icons.store}/>
      :other => <Icon name={icons.building}/>
    }
    {name}
  </a>
}
