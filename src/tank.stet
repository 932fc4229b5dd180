// The account of the water in one truck's tank.
import fields

pub type Flow = loaded | poured | dumped

pub data Movement { at: Moment, flow: Flow, liters: Size }

fn Movement.change(self) -> Int {
  if @flow is :loaded { @liters } else { -@liters }
}

pub data Balance { loaded: Int = 0, poured: Int = 0, dumped: Int = 0, aboard: Int = 0 }

pub Balance is fields.Fields

// What was aboard once everything up to `moment` had happened.
pub spec fn aboard_at(movements: [Movement], moment: Moment) -> Int {
  movements.sum(it => if it.at > moment {
    0
  } else if it.flow is :loaded {
    it.liters
  } else {
    -it.liters
  })
}

pub spec fn total(movements: [Movement], flow: Flow) -> Int {
  movements.sum(it => if it.flow == flow { it.liters } else { 0 })
}

pub fn balance(movements: [Movement]) -> Balance {
  claim result.loaded == result.poured + result.dumped + result.aboard
  claim result.loaded == total(movements, :loaded)
  claim result.poured == total(movements, :poured)
  claim result.dumped == total(movements, :dumped)

  var account = Balance {}
  for movement in movements {
    account.aboard += movement.change()
    match movement.flow {
      :loaded => account.loaded += movement.liters
      :poured => account.poured += movement.liters
      :dumped => account.dumped += movement.liters
    }
  }

  account
}

pub data Overdraft { at: Moment, liters: Int }

// Finds a time by which more water had left the tank than had gone in. Movements that share a time
// count together, so it makes no difference which of them was logged first.
pub fn overdraft(movements: [Movement]) -> Overdraft? {
  claim if result is none {
    every moment: Moment { aboard_at(movements, moment) >= 0 }
  }

  claim if result is some(short) {
    short.liters > 0 and aboard_at(movements, short.at) == -short.liters
  }

  in_order = movements.sorted_by(it => it.at)
  var aboard = 0, latest = (try in_order.first()).at
  for done, movement in in_order {
    // Nothing that's still to come can change what was aboard before `latest`.
    invariant every later in in_order[done..] { later.at >= latest }
    invariant every moment: Moment {
      if moment < latest {
        aboard_at(in_order[..done], moment) >= 0
      } else {
        aboard_at(in_order[..done], moment) == aboard
      }
    }

    if aboard < 0 and movement.at > latest { return Overdraft { at: latest, liters: -aboard } }
    aboard += movement.change()
    latest = movement.at
  }

  if aboard < 0 { Overdraft { at: latest, liters: -aboard } } else { none }
}
