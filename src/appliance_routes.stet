// The routes by which owners register their appliances and look at them.
import error
import json { Json }
import server/http { Created, Reply, Request, Response, SignedIn }
import server/verbs { Verbs }
import ./access
import ./appliance { Appliance, Model }
import ./grant { Functions, Label }
import ./state { database }
import ./table { Capacity, EntrySize, Phone, SlotCount, manage }

pub fn add_routes(edit router: http.Router<Text>) { router.write("POST /appliances", register) }

data Registration is Json {
  name: Label,
  phone: Phone,  // The owner's.
  holder: Label = "Owner",
  functions: Functions,
  slots: SlotCount = 8,
  phones_per_entry: EntrySize = 4,
  functions_per_entry: EntrySize = 3,
}

fn Registration.model(self) -> Model {
  error.check(
    not @functions.has(manage),
    "leave out manage, which is built in",
    "reserved_function",
  )
  error.check(
    Set.of(@functions).size == @functions.size,
    "a function is listed twice",
    "repeated_function",
  )
  capacity = Capacity {
    slots: @slots,
    phones_per_entry: @phones_per_entry,
    functions_per_entry: @functions_per_entry,
  }

  Model { name: @name, functions: @functions, capacity }
}

data Summary is Json { id: Text, name: Text }

fn register(caller: SignedIn<Text>, request: Request, new: Registration) -> Response {
  model = new.model()
  database.write(request, caller, (state, tx) => {
    id = tx.new_id()
    owner = grant.for_owner(tx.new_id(), tx.user_id, new.holder, new.phone)
    access.register(edit state, id, Appliance(model, owner))
    Created(Summary { id, name: model.name }).respond()
  })
}
