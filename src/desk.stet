// What someone holds today, and what's coming their way.
import server/backend { Now, User }
import ../share/stretches { Stretch }
import ./access
import ./cards { TaskCard }
import ./state { State }

pub data Loan { stretch: Stretch, tasks: List<TaskCard> }

// `covering` has all of each owner's open tasks, and `coming` only those that fall due in the loan.
pub data Desk { own: List<TaskCard>, covering: List<Loan> = [], coming: List<Loan> = [] }

export query today(user: User, db: State, now: Now) -> Desk {
  viewer = access.viewer(db, user, now)
  var desk = Desk { own: cards.open_of(db, viewer, viewer.id) }
  for stretch in viewer.loans {
    tasks = cards.open_of(db, viewer, stretch.owner_id)
    if stretch.includes(viewer.today) {
      desk.covering.push(Loan { stretch, tasks })
    } else {
      desk.coming.push(Loan {
        stretch,
        tasks: tasks.filter(it => stretch.includes(it.details.due)),
      })
    }
  }

  desk
}
