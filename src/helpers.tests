// Helpers for the scenes that need a room with people and vases in it.
import server/scenarios { TestClient }
import ../share/flowers { Flower }
import ./batches { Details }
import ./state { VarietyName, VaseCount }

pub fn details(grower_id: Str, variety: VarietyName, flower: Flower = :rose) -> Details {
  Details { grower_id, flower, variety, lot: "" }
}

// Returns the new batch's number.
pub fn set_up(
  keeper: TestClient,
  grower_id: Str,
  variety: VarietyName,
  count: VaseCount,
  flower: Flower = :rose,
) -> Int {
  keeper.send(Server.batches.set_up(details(grower_id, variety, flower: flower), count))
}
