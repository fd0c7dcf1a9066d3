import server/scenarios
import /src/scenes { book_move, enroll, office, outcome, with_server }

with scenarios

test "customers see only their own moves, and staff see them all" {
  with_server(() => {
    (ann, bo) = (book_move("ann"), book_move("bo"))
    expect ann.customer.get(ann.path).text_at("origin") == "ann's old home"
    expect ann.customer.get(bo.path).body == ann.customer.get("/moves/nothing").body
    expect ann.customer.get(bo.path).status() == 404

    own = ann.customer.get("/moves")
    expect own.int_at("items.size") == 1 and "/moves/{own.text_at("items.0.id")}" == ann.path
    for staff in [office(), ann.crew, ann.adjuster] {
      expect staff.get("/moves").int_at("items.size") == 2
      expect staff.get(bo.path).status() == 200
    }
  })
}

test "the office books a move, and only for a customer" {
  with_server(() => {
    (ann, crew) = (enroll("ann", "customer"), enroll("crew", "crew"))
    body = `{"customer":"ID","origin":"Here","destination":"There"}`
    expect outcome(ann.client.post("/moves", body.replace("ID", ann.id))) == "403 wrong_role"
    expect outcome(office().post("/moves", body.replace("ID", crew.id))) == "400 unknown_customer"
    expect outcome(office().post("/moves", body)) == "400 unknown_customer"
  })
}
