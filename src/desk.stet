// What someone holds today, and what's coming their way.
import server/backend { Now, User }
import ../share/stretches { Stretch }
import ./access
import ./cards { TaskCard }
import ./state { State }

pub data Loan { stretch: Stretch, tasks: List<TaskCard> }

// `covering` has all of each owner's open tasks, and `coming` only those that fall due in the loan.
pub data Desk { own: List<TaskCard>, covering: List<Loan> = [], coming: List<Loan> = [] }

export query today(user: User, db: State, now: Now) -> Desk {
  viewer = access.viewer(db, user, now)
  var desk = Desk { own: cards.open_of(db, viewer, viewer.id) }
  for stretch in joined(viewer.loans) {
    tasks = cards.open_of(db, viewer, stretch.owner_id)
    if stretch.includes(viewer.today) {
      desk.covering.push(Loan { stretch, tasks })
    } else {
      desk.coming.push(Loan {
        stretch,
        tasks: tasks.filter(it => stretch.includes(it.details.due)),
      })
    }
  }

  desk
}

// If the work stays with the same holder, and only comes to them by another way, that's still one
// loan. It keeps the chain of its first day.
fn joined(soonest_first: [Stretch]) -> List<Stretch> {
  var loans = List<Stretch>()
  for next in soonest_first {
    earlier = loans.find_where(
      it => it.owner_id == next.owner_id and it.last_day.plus_days(1) == next.first_day
    )
    if earlier is some(at) { loans[at].last_day = next.last_day } else { loans.push(next) }
  }

  loans
}
