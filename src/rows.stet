// The rows that the server saves. state.stet has their tables.
import time
import ../share/fields { Description, MonthlyRent }
import ../share/questions { Lifestyle }

// What a seeker tells hosts about themselves, besides their answers.
pub data Introduction { about: Description, budget: MonthlyRent, move_in: time.Date }

// A seeker who isn't listed is shown only to the hosts whom they ask.
pub data Seeker { introduction: Introduction, lifestyle: Lifestyle, is_listed: Bool = true }
