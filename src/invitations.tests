// An invitation lasts only while its sender is a supervisor.
import random { Rng }
import sim
import test_tabs { css }
import server/scenarios { TestClient, anonymous, checkpoint, kill, move_clock, start, wait }
import ./account
import ./main { play }
import ./people
import ./reset
import ./roles { Role }
import ./testing/accounts { id_of, invite, invited, link_works, mailed_code, signed_in }

with scenarios

fn names_listed(supervisor: TestClient) -> List<Text> {
  supervisor.send(Server.people.list()).map(it => copy it.name).sorted()
}

type Removal = disabled | made_crew

fn Removal.set(self, by: TestClient, id: Text, is_removed: Bool) {
  match self {
    :disabled => by.send(Server.people.set_disabled(id, is_removed))
    :made_crew => by.send(Server.people.set_role(id, if is_removed { :crew } else { :supervisor }))
  }
}

test "a supervisor who is disabled or made crew can't get back in by their own invitation" {
  removal = each(Removal.disabled, :made_crew)
  play(() => {
    (sue, (bo, bo_id)) = (signed_in("admin"), invited("bo", :supervisor))
    (xi, yan) = (invite(bo, "xi", :supervisor), invite(bo, "yan", :crew))
    zoe = invite(sue, "zoe", :crew)
    removal.set(sue, bo_id, true)
    expect not link_works(xi) and not link_works(yan)
    expect names_listed(sue) == ["Supervisor", "bo", "zoe"]
    expect link_works(zoe)

    removal.set(sue, bo_id, false)
    expect not link_works(xi)
    expect link_works(invite(sue, "xi", :supervisor))
  })
}

test "an invitation that's sent again belongs to whoever sent it last" {
  (removal, role) = (each(Removal.disabled, :made_crew), each(Role.crew, :supervisor))
  play(() => {
    (sue, (bo, bo_id)) = (signed_in("admin"), invited("bo", :supervisor))
    (older, _) = (invite(bo, "xi", role), invite(sue, "yan", role))
    (now_sues, now_bos) = (invite(sue, "xi", role), invite(bo, "yan", role))
    removal.set(sue, bo_id, true)
    expect not link_works(older) and not link_works(now_bos)
    expect link_works(now_sues)
  })
}

test "the screen says which invitations would end, and those who have joined stay" with test_tabs {
  button = each("Disable bo@example.com", "Make bo@example.com crew")
  play(() => {
    (sue, (bo, _)) = (signed_in("admin"), invited("bo", :supervisor))
    _ = (invite(bo, "xi", :supervisor), invite(bo, "yan", :crew), invite(sue, "zoe", :crew))
    expect link_works(invite(bo, "cy", :crew))
    kill()
    start([])

    tab = sue.open_tab("/people")
    expect tab.texts(css(".people .warning")) == [
      "Disabling them or making them crew ends their invitations to xi@example.com, yan@example.com.",
    ]
    tab.click(button)
    expect tab.count(css(".people li")) == 4 and tab.count(css(".people .warning")) == 0
    expect names_listed(sue) == ["Supervisor", "bo", "cy", "zoe"]
    expect signed_in("cy").send(Server.account.my_name()) == "cy"
  })
}

test "a link that replaces a lost one ends with its invitation, and no other is sent" {
  play(() => {
    (sue, (bo, bo_id)) = (signed_in("admin"), invited("bo", :supervisor))
    _ = invite(bo, "xi", :supervisor)
    move_clock(1h)
    asked = checkpoint()
    anonymous().send(Server.reset.send_link("xi@example.com"))
    replacement = mailed_code("xi", asked)
    each(Removal.disabled, :made_crew).set(sue, bo_id, true)
    expect not link_works(replacement)

    move_clock(1h)
    asked_again = checkpoint()
    anonymous().send(Server.reset.send_link("xi@example.com"))
    wait(1m)
    expect asked_again.outgoing_calls("MAIL").is_empty()
  })
}

// ## Against a plain model

test "whatever supervisors do, a link works just while its sender has stayed one" (seed: sim.Seed) {
  set_time_limit(5m)
  play(() => {
    var office = Office(seed)
    for _ in 0..40 {
      office.take_a_step()
      office.check_list()
    }

    for name, code in copy office.links { office.try_link(name, code) }
  })
}

// Someone has a sender until they've joined.
data Account {
  role: Role,
  is_disabled: Bool = false,
  sender: Text? = none,
  live_code: Text? = none,
}

fn Account.supervises(self) -> Bool {
  @role is :supervisor and not @is_disabled and @sender is none
}

// `links` has the last code that each address was sent, whether or not it should still work.
type Office { accounts: Map<Text, Account> = Map(), links: Map<Text, Text> = Map(), rng: Rng }

fn Office.new(seed: sim.Seed) -> Office {
  _ = (invited("bo", :supervisor), invited("cy", :supervisor))
  var office = Office { rng: random.new(seed) }
  for name in ["admin", "bo", "cy"] { office.accounts[name] = Account { role: :supervisor } }
  office
}

fn Office.any_of(edit self, names: [Text]) -> Text { names[@rng.below(names.size)] }

fn Office.take_a_step(edit self) {
  actor = @any_of(@accounts.keys().filter(name => @accounts[name].supervises()))
  other = @any_of(@accounts.keys().filter(name => name != actor))
  newcomer = @any_of(["uma", "val", "wes", "xi", "yan", "zoe"])
  client = signed_in(actor)
  role: Role = if @rng.chance(0.6) { :supervisor } else { :crew }
  match @rng.below(12) {
    0..=4 => {
      if @accounts.get(newcomer) is some(known) and (known.sender is none or known.is_disabled) {
        return
      }

      code = invite(client, newcomer, role)
      @accounts[newcomer] = Account { role, sender: actor, live_code: code }
      @links[newcomer] = code
    }
    5..=7 => {
      client.send(Server.people.set_role(id_of(client, other), role))
      @accounts[other].role = role
    }
    8..=9 => {
      is_disabled = not @accounts[other].is_disabled
      client.send(Server.people.set_disabled(id_of(client, other), is_disabled))
      @accounts[other].is_disabled = is_disabled
      @accounts[other].live_code = none
    }
    10 if @accounts[other].sender is not none => {
      client.send(Server.people.withdraw(id_of(client, other)))
      @accounts.retain((name, _) => name != other)
    }
    else => if copy @links.get(newcomer) is some(code) { @try_link(newcomer, code) }
  }

  // The rule doesn't care how a sender came to be no supervisor.
  supervisors = @accounts.keys().filter(name => @accounts[name].supervises())
  @accounts.retain((_, it) => if it.sender is some(sender) {
    supervisors.has(sender)
  } else {
    true
  })
}

fn Office.try_link(edit self, name: Str, code: Str) {
  should_work = @accounts.get(name)?.live_code == code
  expect link_works(code) == should_work
  if should_work { @accounts[name] = Account { role: @accounts[name].role } }
}

fn Office.check_list(self) {
  reader = @accounts.keys().first_where(name => @accounts[name].supervises())
    else panic("a supervisor is always left")
  shown = signed_in(reader).send(Server.people.list())
  expect shown.map(it => (copy it.email, it.role.name, it.is_disabled, it.is_invited)).sorted()
    == @accounts
      .map(
        (name, it) => ("{name}@example.com", it.role.name, it.is_disabled, it.sender is not none)
      )
      .sorted()
}
