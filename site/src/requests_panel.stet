// The guests' requests, and which of them have been granted.
import icons { Icon }
import json { Json }
import storage
import widgets/tabs
import widgets/toasts
import ./rules/requests { Condition, Request }
import ./studio
import ./visit

// A request stays granted once the garden has moved on.
data Granted is Json { requests: List<Request> = [] }

live granted = storage.slot("granted", Granted {})

// A stone that's only passing through the right place doesn't count, and nor does a friend's work.
live counts = not studio.editor.is_busy() and not visit.is_under_way
live met = Request.all.filter(request => @counts and request.is_met(studio.survey))

fn is_granted(request: Request) -> Bool { @granted.value.requests.has(request) }

task thank_player {
  restart on @met

  for request in @met {
    if is_granted(request) { continue }
    @granted.change(it => it.requests.push(request))
    toasts.show("“{request.title}” is granted. Your guest bows.", kind: :success)
  }
}

pub view RequestsPanel() {
  var shown = Request.all.first_where(request => not is_granted(request)) else Request.seven_stones

  <section class="requests">
    <header>
      <h2>"Requests"</h2>
      <tabs.Tabs
        id="requests"
        aria-label="Requests"
        items={Request.all}
        selected={@shown}
        on.select={@shown = value}
      >
        view label(request) {
          <span class="seal" class.granted={is_granted(request)} aria-hidden="true">
            if is_granted(request) { <Icon name={icons.check}/> } else { "{Int(request) + 1}" }
          </span>
          <span class="sr-only">
            {request.title} if is_granted(request) { ", granted" }
          </span>
        }
      </tabs.Tabs>
    </header>
    <tabs.Panel id="requests">
      <p><strong>{@shown.title}</strong> ", an optional wish from {@shown.guest}"</p>
      <blockquote>"“{@shown.wish}”"</blockquote>
      <ul>
        for condition in @shown.conditions(studio.survey) key condition.label {
          <ConditionRow condition={condition}/>
        }
      </ul>
    </tabs.Panel>
  </section>
}

view ConditionRow(condition: Condition) {
  <li class.met={condition.is_met()}>
    <Icon name={if condition.is_met() { icons.check } else { icons.dot }}/>
    <span>{condition.label}</span>
    <span class="figure">
      "{condition.actual}"
      if not condition.is_met() { ", needs {condition.wanted}" }
    </span>
  </li>
}
