// An invitation lasts only while its sender is a supervisor.
import server/scenarios { TestClient, anonymous, checkpoint }
import ./account { mailed_code, signed_in }
import ./main { play }
import ./people { invited }
import ./reset
import ./roles { Role }

with scenarios

// Returns the code in the link.
fn invite(sender: TestClient, name: Str, role: Role) -> Text {
  since = checkpoint()
  sender.send(Server.people.invite(name, "{name}@example.com", role))
  mailed_code(name, since)
}

fn link_works(code: Str) -> Bool {
  anonymous().send(Server.reset.set_password(code, "a-password")) catch refusal {
    expect refusal.code == "bad-link"
    return false
  }

  true
}

fn names_listed(supervisor: TestClient) -> List<Text> {
  supervisor.send(Server.people.list()).map(it => copy it.name).sorted()
}

type Removal = disabled | made_crew

fn Removal.set(self, by: TestClient, id: Text, is_removed: Bool) {
  match self {
    :disabled => by.send(Server.people.set_disabled(id, is_removed))
    :made_crew => by.send(Server.people.set_role(id, if is_removed { :crew } else { :supervisor }))
  }
}

test "a supervisor who is disabled or made crew can't get back in by their own invitation" {
  removal = each(Removal.disabled, :made_crew)
  play(() => {
    (sue, (bo, bo_id)) = (signed_in("admin"), invited("bo", :supervisor))
    (xi, yan) = (invite(bo, "xi", :supervisor), invite(bo, "yan", :crew))
    zoe = invite(sue, "zoe", :crew)
    removal.set(sue, bo_id, true)
    expect not link_works(xi) and not link_works(yan)
    expect names_listed(sue) == ["Supervisor", "bo", "zoe"]
    expect link_works(zoe)

    removal.set(sue, bo_id, false)
    expect not link_works(xi)
    expect link_works(invite(sue, "xi", :supervisor))
  })
}

test "an invitation that's sent again belongs to whoever sent it last" {
  (removal, role) = (each(Removal.disabled, :made_crew), each(Role.crew, :supervisor))
  play(() => {
    (sue, (bo, bo_id)) = (signed_in("admin"), invited("bo", :supervisor))
    (older, _) = (invite(bo, "xi", role), invite(sue, "yan", role))
    (now_sues, now_bos) = (invite(sue, "xi", role), invite(bo, "yan", role))
    removal.set(sue, bo_id, true)
    expect not link_works(older) and not link_works(now_bos)
    expect link_works(now_sues)
  })
}
