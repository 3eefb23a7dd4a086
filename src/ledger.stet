// Keeps count of what a stall is owed.
import json { Json }
import sql { Row }

// The cups that a stall is still waiting for. The free ones replace cups that it has been billed
// for. The chargeable ones were ordered and never billed, so they're billed when they arrive sound.
pub data Owed { free: Size, chargeable: Size }
pub Owed is Json
pub Owed is Row { free as "owed_free"; chargeable as "owed_chargeable" }
