// What a partner or the campaign is called, on the page, in the history and in the mail.
import ./partner_kind { PartnerKind }

// Enough of a partner to name it in a list. A `Label?` is none for the campaign.
pub data Label { id: Text, name: Text, kind: PartnerKind }

pub const campaign_name = "the campaign"

// This is for where it stands alone, as in a table.
pub const campaign_heading = campaign_name[..1].upper_ascii() + campaign_name[1..]

pub fn name_of(party: Label?) -> Text { party?.name else campaign_name }
pub fn heading_of(party: Label?) -> Text { party?.name else campaign_heading }
