// Helpers for the scenes of missed and late edits.
import server/scenarios { Reply, TestClient }
import /test/helpers/bodies { add_assembly, add_part, all_models }
import ./samples { set_gas, set_screws }
import ./scenes { only_12k, send_edit, send_settlement }

pub const heater = add_assembly("heater", 1)
pub const element = add_part("heater/element", "H1", 1)
pub const cutout = add_part("heater/cutout", "C1", 1)

// Saves the revision after the latest, which is also its base unless one is given.
pub fn save(lead: TestClient, changes: [Text], when: Str = all_models, base: Int? = none) {
  head = lead.get("/models").int_at("revision")
  expect send_edit(lead, base else head, when, changes).status() == 201
}

// Revision 4 adds a heater, and is held for 12k.
pub fn hold_heater(lead: TestClient) {
  save(lead, [set_screws(6)], only_12k)
  save(lead, [set_screws(8), heater, element], base: 2)
}

// Revision 4 sets the gas to 85 by a slip, and is held for 12k over its screws.
pub fn hold_slip(lead: TestClient) {
  save(lead, [set_screws(6)], only_12k)
  save(lead, [set_screws(8), set_gas("85")], base: 2)
}

pub fn accept(lead: TestClient, conflict: Int, base: Int, despite: List<Int>? = none) -> Reply {
  send_settlement(lead, conflict, base, all_models, "proposed", despite)
}
