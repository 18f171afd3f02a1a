// The house rules that tests use.
import ../state { Wording }

// The forum opens with these as rules 1 and 2.
pub const be_kind = Wording { title: "Be kind", text: "No insults." }
pub const no_selling = Wording { title: "No selling", text: "No adverts." }

pub const be_kinder = Wording { title: "Be kind", text: "No insults or sarcasm." }
pub const no_politics = Wording { title: "No politics", text: "Stick to gardening." }
