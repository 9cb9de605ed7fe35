// Who signs, and the trail that leads to them.
import icons { Icon }
import locale
import time
import ./asking
import ./attempts { Attempt, Request }
import ./company
import ./coverage { next_chance, signer_on }
import ./entry_forms { HandoffForm }
import ./names { by_name }
import ./people { Id }
import ./steps { Step, why_waiting_fails }
import ./suggestions { Suggestion, suggest }
import ./weekdays { weekday_of }
import ./wording { dollars, short_date }

pub view Slip() {
  // The form keeps its own copy, so that it stays open if another tab changes the suggestion.
  var opened: Suggestion? = none

  <section class="slip" aria-label="Who signs" aria-live="polite" tabindex="-1">
    if asking.request is some(request) {
      <header>
        <p class="sum">{dollars(request.amount)}</p>
        <p class="for">"for {asking.requester.name}"</p>
        <p class="on">{locale.date(request.day, :full)}</p>
      </header>
      if asking.trail.signing() is some(attempt) {
        <Signature attempt={attempt}/>
      } else {
        <NoSignature request={request}/>
        <SuggestedStandIn request={request} on.open={@opened = value}/>
      }
    } else {
      <p class="muted">
        "Enter a date and an amount above zero, such as 250 or 1200.50, to see who signs."
      </p>
    }
  </section>
  if @opened is some(Suggestion { owner, handoff }) {
    <HandoffForm
      key={owner.id}
      person={company.org.find(owner.id) else owner}
      before={none}
      offered={handoff}
      on.close={@opened = none}
    />
  }
}

view Signature(attempt: Attempt) {
  live signer = attempt.last().person
  live standing = if attempt.stops.size > 1 {
    "On behalf of {attempt.approver().name}"
  } else {
    "In their own right"
  }

  <p class="stamp success">"Can sign"</p>
  <h2 class="signature"><span key={@signer.id}>{@signer.name}</span></h2>
  <p class="standing">"{@standing}, up to {dollars(attempt.last().limit)}"</p>
}

view NoSignature(request: Request) {
  if company.org.schedule.is_closed(request.day) {
    <p class="stamp muted">"Closed"</p>
    <h2 class="signature unsigned closed">
      {company.org.schedule.holiday_on(request.day)?.name else weekday_of(request.day).label}
    </h2>
  } else {
    <p class="stamp danger">"Stuck"</p>
    <h2 class="signature unsigned">"Nobody can sign"</h2>
  }
  if next_chance(company.org, request) is some(day) {
    signer = signer_on(company.org, request, day) else panic("the day that's offered has a signer")
    <p class="standing">
      "It has to wait {time.days_between(request.day, day).with_noun("day", "days")}."
    </p>
    <p class="standing">"{company.org.person(signer).name} can sign then."</p>
    <button on.click={asking.pick_day(day)}>"Go to {short_date(day, request.day)}"</button>
  } else {
    <p class="standing">{why_waiting_fails(company.org, request)}</p>
  }
}

view SuggestedStandIn(request: Request, on.open: Suggestion) {
  live listed = by_name(company.org.people)

  if suggest(company.org, request, @listed) is some(found) {
    <div class="suggestion">
      <p>
        "{company.org.person(found.handoff.stand_in).name} could sign it for {found.owner.name}"
      </p>
      <button on.click={on.open(found)}>"Set up this handoff"</button>
    </div>
  }
}

pub view TrailList(on.pick: Id) {
  if asking.told.is_empty() { return }
  <section class="trail">
    <h2>"The trail"</h2>
    <ol>
      for step in asking.told {
        <TrailStep step={step} on.pick={on.pick(step.person.id)}/>
      }
    </ol>
    <p class="more" aria-hidden="true">"More below"<Icon name={icons.chevron_down}/></p>
  </section>
}

view TrailStep(step: Step, on.pick) {
  <li>
    <span class="step-number" class.signs={step.outcome == :signs} aria-hidden="true">
      {step.number}
    </span>
    <div>
      <header>
        <button class="link who" on.click={on.pick()}>{step.person.name}</button>
        <span class="badge {step.outcome.tone}">{step.outcome.label}</span>
      </header>
      <p class="role">{step.role}</p>
      <p class="reason">{step.reason}</p>
      if step.onward is some(onward) {
        <p class="onward">
          <Icon
            name={if step.number < asking.told.size { icons.corner_right_up } else { icons.ban }}
          />
          {onward}
        </p>
      }
    </div>
  </li>
}
