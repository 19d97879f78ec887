// Whether the player has asked for the roads at half pace.
import storage

live preference = storage.slot("slow", false)
pub live is_on = @preference.value

pub fn toggle() { @preference.set(not @is_on) }
