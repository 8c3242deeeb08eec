// All that's kept in the browser: the edited rates, the seller's boxes and the cutting step. Each
// has a slot of its own, so that damage to one can't touch the others.
import json
import storage
import ./carriers { Carrier }
import ./cut_step { CutStep }
import ./parcel { Carton }
import ./rate_card { RateCard }
import ./rates { Rates }
import ./shelf { Keeping, Shelf }

live rates_slot = storage.slot("rates", Rates {})
pub live rates = @rates_slot.value
pub live are_rates_unreadable = @rates_slot.is_unreadable

pub fn set_card(carrier: Carrier, card: RateCard) {
  @rates_slot.change(it => it.set_card(carrier, card))
}

live boxes_slot = storage.slot("boxes", Shelf(), from_text: Shelf.read)
pub live boxes = @boxes_slot.value.boxes
pub live are_boxes_unreadable = @boxes_slot.is_unreadable
pub live has_lost_boxes = @boxes_slot.value.has_lost_boxes
pub live has_saving_boxes_failed = @boxes_slot.has_failed

pub fn keep_box(box: Carton) -> Keeping { @boxes_slot.change(shelf => shelf.keep(box)) }
pub fn remove_box(box: Carton) { @boxes_slot.change(shelf => shelf.remove(box)) }

live step_slot = storage.slot("step", CutStep.hundredth, from_text: read_step)
pub live step = @step_slot.value

pub fn choose_step(chosen: CutStep) { @step_slot.set(chosen) }

// Damage is read as a hundredth. A slot that can't read its text holds on to its last value, and
// then won't save that value again.
fn read_step(text: Str) -> CutStep? { json.try_decode<CutStep>(text) else CutStep.hundredth }
