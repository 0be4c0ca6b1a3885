// The routes by which an appliance gains and loses owners.
import codec
import json { Json }
import server/http { Created, Reply, Request, Response, SignedIn }
import server/verbs { Verbs }
import ./access
import ./appliance { Appliance }
import ./grant { Label }
import ./invitations
import ./memory
import ./table { Phone }
import ./views

pub fn add_routes(edit router: http.Router<Text>) {
  router.with(http.Options { sensitive: true }, group => {
    group.write("POST /appliances/:id/invitation", invite)
    group.write("POST /appliances/:id/owners", add_owner)
  })

  router.write("DELETE /appliances/:id/owners/:member", remove_owner)
}

data InvitationView is Json { code: Text, until: Moment }

fn invite(caller: SignedIn<Text>, request: Request, id: Str) -> Response {
  code = codec.hex(Random.bytes(16))
  memory.write_addition(request, caller, (state, tx) => {
    until = invitations.invite(edit state, tx, id, code)
    Created(InvitationView { code, until }).respond()
  })
}

data NewOwner is Json { holder: Label, phone: Phone, code: Text? }

// Puts a phone of the caller's in control. They need an invitation's code unless they're an owner.
fn add_owner(caller: SignedIn<Text>, request: Request, id: Str, new: NewOwner) -> Response {
  memory.write_addition(request, caller, (state, tx) => {
    added = grant.for_owner(tx.new_id(), tx.user_id, new.holder, new.phone)
    changed = match new.code {
      some(code) => invitations.accept(edit state, tx, id, code, added)
      none => {
        var appliance = access.owned(state, tx, id)
        appliance.add_owner(added)
        access.save_owned(edit state, edit tx, id, appliance)
      }
    }

    Created(views.of_live_grant(changed, added)).respond()
  })
}

// It's all one change, so that they can't stay by adding a phone or a grant meanwhile.
fn remove_owner(caller: SignedIn<Text>, request: Request, id: Str, member: Text) -> Response {
  claim before views.of_appliance(_, shown) {
    access.save_owned(id: id) returned shown
      and any Appliance.remove_owner(left, removed, _) returned _ {
        removed == member and left.live == shown.live
      }
  }

  memory.write_taking_away(request, caller, (state, tx) => {
    var appliance = access.owned(state, tx, id)
    appliance.remove_owner(member, tx.now)
    changed = access.save_owned(edit state, edit tx, id, appliance)
    http.json_of(200, views.of_appliance(id, changed))
  })
}
