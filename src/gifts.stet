// One gift, as a page asked for it.
import ./fields { Amount, Currency, Word }

// Each page chooses its own ids, so a gift is known by its page's name and its id.
pub type GiftKey = (Text, Word)

pub data Donation { amount: Amount, currency: Currency, token: Word }

pub data Gift { donation: Donation }
