// What's kept in the browser from one visit to the next.
import json { Json }
import storage

pub data Aids { distances: Bool = true, warnings: Bool = true }
Aids is Json

live saved_aids = storage.slot("open-air.aids", Aids {})
pub live aids = @saved_aids.value

pub fn show_distances(is_on: Bool) { @saved_aids.change(it => it.distances = is_on) }

pub fn show_warnings(is_on: Bool) { @saved_aids.change(it => it.warnings = is_on) }
