// Other households that fill the built server's memory, which a scene can't do, and what an owner
// still has to be able to do then.
import error
import settings
import tasks
import ./built
import ./oven { Oven, Table, Wish, large_wish }

pub data Crowd { ovens: List<Oven>, tries: Int = 0, accepted: Int = 0 }

// Each member registers 100 appliances.
pub fn join(members: Int, size: Table) -> Crowd {
  clients = List.filled_by(members, i => built.member("/join", "neighbor-{i}"))
  Crowd { ovens: tasks.map_index(100 * members, 4, i => Oven(clients[i % members], size)) }
}

// Adds a grant to each appliance in turn, until ten in a row get 507.
pub fn Crowd.fill(edit self, wish_for: fn(Int) -> Wish) {
  var refused = 0
  while refused < 10 {
    if @tries > 30_000 { panic("memory didn't fill up") }
    status = @ovens[@tries % @ovens.size].try_grant(wish_for(@tries))
    if status != 201 and status != 507 { panic("a grant got {status else 0}") }
    refused = if status == 507 { refused + 1 } else { 0 }
    @tries += 1
    if status == 201 { @accepted += 1 }
  }
}

pub fn Crowd.fill_with_large_grants(edit self) {
  @fill(large_wish)
  if @accepted < 4000 { panic("only {@accepted} grants were accepted") }
}

// Each appliance takes all of its edits.
pub fn Crowd.update(edit self) {
  @ovens = tasks.map(@ovens, 8, behind => {
    var updated = copy behind
    updated.update()
    updated
  })
}

// Takes some steps while the appliances call, about 100 times a second between them.
pub fn Crowd.keep_calling(self, steps: fn() fails error.Error | settings.Invalid) {
  _ = tasks.race(
    () => steps() catch e { panic("{e}") },
    () => for i in 0..6000 {
      caller = @ovens[i % @ovens.size]
      status = caller.try_sync(caller.applied)
      _ = Timer.sleep(10ms)
      if tasks.is_canceled() { break }
      if status != 200 { panic("another appliance got {status else 0}") }
    },
  )
}

// Withdraws one grant, has another expire, removes an owner and replaces the key. Each request and
// each of the appliance's calls has to succeed the first time.
pub fn take_access_away(edit oven: Oven, withdrawn: Text, expiring: Text, control: Text) {
  oven.withdraw([withdrawn])
  oven.move_end(expiring, Clock.now() + 2s)
  oven.remove_owner(control)
  oven.replace_key(copy oven.owner)
  oven.update()
  _ = Timer.sleep(2s)
  oven.update()

  _ = oven.shortage()
  table = oven.view().confirmed_table
  for id in [withdrawn, expiring, control] {
    oven.expect_status(id, "removed")
    phone = oven.shown(id).phone
    if table.any(slot => slot is some(entry) and entry.phones.has(phone)) {
      panic("{phone} is still in the table")
    }
  }
}
