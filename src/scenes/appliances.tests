// Registering an appliance, and deleting it.
import json
import server/scenarios { anonymous }
import ./helpers { Oven, sign_up, try_register, with_server }

with scenarios

test "a member registers an appliance" {
  with_server(() => {
    reply = try_register(sign_up("ann"))
    expect reply.status() == 201 and reply.text_at("name") == "ann's oven"
    expect try_register(anonymous()).status() == 401
  })
}

test "an appliance that makes no sense is refused" {
  with_server(() => {
    ann = sign_up("ann")
    for fields in [
      `"phone":"p","functions":[]`,
      `"phone":"p","functions":["bake","bake"]`,
      `"phone":"p","functions":["manage"]`,
      `"phone":"p","functions":["*"]`,
      `"phone":"","functions":["bake"]`,
      `"phone":"p","functions":["bake"],"slots":0`,
      `"phone":"p","functions":["bake"],"phones_per_entry":9`,
    ] {
      expect ann.post("/appliances", "\{\"name\":\"Oven\",{fields}}").status() == 400
    }
  })
}

test "an appliance's name has 1 to 100 bytes" {
  (letters, status) = each((50, 201), (51, 400), (0, 400))
  with_server(() => {
    body = json.object()
      .put("name", "é".repeat(letters))
      .put("phone", "ann-phone")
      .put("functions", ["bake"])
    expect sign_up("ann").post("/appliances", body.finish()).status() == status
  })
}

test "an appliance isn't deleted while a guest may have access, unless it's abandoned" {
  with_server(() => {
    ann = sign_up("ann")
    (oven, broken) = (Oven(ann), Oven(ann))
    id = oven.grant("bo", "bake")
    oven.sync(0)
    expect oven.delete().status() == 409
    oven.withdraw([id])
    expect oven.delete().status() == 409
    for applied in 1..=2 { oven.sync(applied) }
    expect oven.delete().status() == 204 and oven.try_sync(2).status() == 401

    _ = broken.grant("bo", "bake")
    expect broken.delete("?abandon=true").status() == 204
    expect ann.get("/appliances").int_at("appliances.size") == 0
  })
}
