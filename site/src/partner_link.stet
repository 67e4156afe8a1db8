// A partner's name, with the icon for its kind.
import icons { Icon }
import ../../share/label { Label, campaign_heading }

// `partner` is none for the campaign.
pub view PartyLink(partner: Label?) {
  if partner is some(named) { <PartnerLink partner={named}/> } else { "{campaign_heading}" }
}

pub view PartnerLink(partner: Label) {
  <a class="partner-link" href="/partners/{partner.id}">
    match partner.kind {
      :library => <Icon name={icons.landmark}/>
      :school => <Icon name={icons.graduation_cap}/>
      :shop => <Icon name={icons.store}/>
      :other => <Icon name={icons.building}/>
    }
    {partner.name}
  </a>
}
