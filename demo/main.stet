// Plans a server migration, and repairs the plan as things go wrong.

import htn { Applied, Method, Plan }

type Service = web | database

data Site {
  is_link_up: Bool = true,
  has_backups: Bool = true,
  stopped: Set<Service> = Set(),
  copied: Set<Service> = Set(),
  moved: Set<Service> = Set(),
}

type Task = migrate | move(Service) | transfer(Service)

type Action =
  | replicate(Service)
  | stop(Service)
  | restore_backup(Service)
  | switch_over(Service)
  | power_off_old_server

// Each method looks at the state, so a task that's replanned halfway doesn't repeat its work.
fn methods(site: Site, task: Task) -> List<Method<Task, Action>> {
  match task {
    :migrate => [
      Method {
        name: "one service at a time",
        items: [:task(:move(:web)), :task(:move(:database)), :action(:power_off_old_server)],
      },
    ]
    :move(service) if site.moved.has(service) => [Method { name: "already moved", items: [] }]
    :move(service) => [
      Method {
        name: "copy and switch",
        items: [:task(:transfer(service)), :action(:switch_over(service))],
      },
    ]
    :transfer(service) if site.copied.has(service) => [Method { name: "already copied", items: [] }]
    :transfer(service) => [
      Method { name: "live", items: [:action(:replicate(service))] },
      Method {
        name: "offline",
        items: [:action(:stop(service)), :action(:restore_backup(service))],
      },
    ]
  }
}

fn apply(site: Site, action: Action) -> Applied<Site> {
  var next = copy site
  match action {
    :replicate(_) if not site.is_link_up => return :refused("the link is down")
    :restore_backup(_) if not site.has_backups => return :refused("the backups can't be read")
    :restore_backup(service) if not site.stopped.has(service) => return :refused("it's running")
    :switch_over(service) if not site.copied.has(service) => return :refused("it has no data")
    :power_off_old_server if site.moved.size < Service.all.size => return :refused("it's in use")
    :replicate(service) | :restore_backup(service) => next.copied.add(service)
    :stop(service) => next.stopped.add(service)
    :switch_over(service) => next.moved.add(service)
    :power_off_old_server => {}
  }

  :ok(next)
}

const budget = 1000

// Carries out a migration, during which `surprise` happens once the web service has moved.
fn migrate(take plan: Plan<Task, Action>, surprise: fn(edit Site)) {
  var site = Site {}
  while plan.next() is some(action) {
    // A real tool would run the action here, and then look at the servers.
    :ok(next) = apply(site, action) else panic("the plan was checked against this state")
    site = next
    plan.mark_done()
    Console.print("did {action}")
    if action == :switch_over(:web) { surprise(edit site) }

    outcome = htn.repair(site, edit plan, methods, apply, budget) catch no_plan {
      Console.print(no_plan.explain())
      return
    }

    if outcome == :repaired { Console.print("repaired the plan:\n{plan.outline()}") }
  }
}

fn main() {
  plan = htn.plan(Site {}, [Task.migrate], methods, apply, budget)
  Console.print(plan.outline())

  Console.print("\n== The link goes down halfway")
  migrate(plan, site => site.is_link_up = false)

  Console.print("\n== The backups are lost too")
  migrate(plan, site => {
    site.is_link_up = false
    site.has_backups = false
  })
}
