# Who Signs for This

The manager is away, her deputy is too, and a purchase is waiting. This web page follows an
organization's managers, dotted lines and stand-ins to find who can approve a request on a given
day. It has no server. Your chart is kept in your browser, and nothing is sent anywhere.

## Start it

You need Stet, and node 22.15 or later. Run this in the project's folder, and open the address that
it prints.

    stet run --watch

To put the page on a host, run `stet release` and copy site/dist there.

## Find a signer

Say who's asking, for how much, and on what date. The slip names the signer, and the trail under it
explains each desk on the way. The page starts with a sample company, so you can try this on any
day:

1. Choose "The deputy is away too". Sam Okafor asks for $2,400 on this week's Monday. His manager,
   Priya, is away, and so is her stand-in, Tomás. Tomás's own stand-in, **Wen Zhao**, signs.
2. Change the amount to 4000. Wen can borrow only Tomás's limit of $3,000, so the request goes up to
   Priya's manager, **Marcus Bell**.
3. Choose "Nobody’s in". The slip is stuck, and suggests that Tomás Reyes could sign it for Priya
   Raman. Choose "Set up this handoff" and then "Save", and **Tomás Reyes** signs. Undo takes that
   back.

The calendar names the signer on each day of four weeks, and marks the stuck days, when there's
none. The Everyone tab counts those days for each person. Choose a card to center the chart on that
person, and edit their record underneath. "Working days" sets the company's week and holidays.

## Use your own company

The ⋯ menu starts a new chart, or downloads this one. You can also write a chart by hand. Save this
as chart.json, and open it with the folder button.

```json
{
  "people": [
    {"id": 1, "name": "Ann Lee", "title": "Director", "limit": 20000},
    {"id": 2, "name": "Bo Chen", "manager": 1, "limit": 5000,
     "absences": [{"days": {"first": "2027-07-05", "last": "2027-07-16"}, "reason": "vacation"}],
     "handoffs": [{"stand_in": 4, "cap": 3000,
                   "days": {"first": "2027-07-05", "last": "2027-07-09"}}]},
    {"id": 3, "name": "Cy Diaz", "manager": 2, "limit": 0,
     "dotted_lines": [{"project": "Atlas", "lead": 4}]},
    {"id": 4, "name": "Dee Park", "manager": 1, "limit": 4000, "days_off": ["friday"]}
  ],
  "schedule": {
    "week": ["monday", "tuesday", "wednesday", "thursday", "friday"],
    "holidays": [{"name": "New Year", "days": {"first": "2027-12-31", "last": "2028-01-01"}}]
  }
}
```

Have Cy Diaz ask for $2,400 on July 6, 2027, and **Dee Park** signs on behalf of Bo Chen.

Each person needs an `id`, a `name` and a `limit`, and the rest of their fields are optional. A
`manager`, `stand_in` or `lead` is someone's id. A `reason` is `vacation`, `travel`, `training` or
`leave`. A chart with no `schedule` works all seven days and has no holidays. A file is refused,
with the reason, if it has an unknown field or breaks a rule.

## What is proved, and what is only tested

The proofs cover every chart and every request by someone in it, so long as memory doesn't run out.
None of them covers the screen.

These things are proved:

- The search keeps all the rules under [Who signs](#who-signs), always ends, and never panics. On a
  working day, it finds nobody only if those rules lead to nobody who can sign.
- The "highest limit" that's worked out for the slip is the highest among the approvers who don't
  report to the requester.
- The calendar's signer for a day is the one that the search finds, and its stuck days are just the
  working days that have none. The day that's offered is the earliest later one with a signer, and
  if none is offered, there's none.
- A suggestion picks the two people that [its rules](#suggested-stand-ins) describe, and a stuck
  request has one whenever both exist. A signed or closed request has none. The handoff has no cap,
  and includes the request's day. Saved as suggested, in an unchanged chart, it's accepted and its
  stand-in signs.
- The handoff form's check finds that a handoff "wouldn't be used" just when its owner isn't away on
  any working day within its dates. Any dates that "Add a handoff" fills in are within one absence,
  overlap none of that person's handoffs, have a working day, and end on or after the request's date.
- Every chart is [sound](#editing). That's checked on every edit and load. The proof is that no
  chart skips the check, and that it refuses all unsound charts and no others.
- An accepted change does just what it says, and leaves the rest of the chart alone. A change is
  refused just when it would make the chart unsound, or what it edits has changed or gone. The chart
  then stays as it was. For a removal, "what it edits" is only the leaver's own record.

Everything else is only tested, including these things:

- The page asks about what was typed, and shows what was found. The slip, trail, chart, calendar and
  table are compared with a plain model, on generated charts of five people.
- The slip, the trail and a refusal give the right words. The calendar chooses its four weeks, and
  joins days into bars and gaps.
- A suggestion chooses among everyone, in the order of the form's list. The dates that it or "Add a
  handoff" fills in are the whole of the earliest run, whenever there is one.
- Each form proposes the right change, makes all of it or none, and is refused once its person has
  been renamed.
- Names, sums, undo, saving, files, old and unreadable charts, two tabs and phones follow their
  rules.
- Someone new doesn't get the id of someone who has gone. Ids are random, so this is only very
  likely.
- With 5,000 people, a key shows within half a second, and Everyone within five seconds.
- Nothing outside the search panics or hangs, and the examples above run as they're shown.

These commands run all the checks. They need Chromium, and take about 20 minutes.

    stet prove --thorough
    stet test --thorough --scripts

## Rules

These include the rules of the brief, SPEC.md. Every run of days includes both its ends.

### Who signs

- The approvers are the lead of the project that's charged, if any, and then the requester's
  managers from the nearest up. None is asked twice in their own right. So someone with no manager
  can get a signature only by a dotted line.
- The first person reached who's in, and whose limit covers the amount, signs.
- Nobody is asked on a closed day, which is a holiday or a weekday that the company doesn't work.
- A person is away during an absence, and on their weekly days off, which may be all seven.
- A handoff applies only between its dates, and only while its owner is away. If stand-ins point at
  each other, the next approver is asked.
- A handoff raises nobody's limit. A stand-in gets the lowest of their own limit, the limits of
  those before them, and any caps. A manager who's reached later in their own right has their full
  limit.
- Nobody approves their own request, even as a stand-in, and nobody signs for someone above them. So
  a line of stand-ins ends at the requester, and at anyone who reports to them at any depth, whether
  they're in or away and whatever their limit. The next approver is then asked. That holds for a
  project's lead too. A dotted line isn't reporting.

### The slip, the trail and the calendar

- On a closed day the slip says "Closed", and names the holiday, or else the weekday. A closed day
  isn't stuck, and two stuck days are one gap if only closed days lie between.
- A closed or stuck request is offered the earliest later day with a signer, however far off, and
  that signer is named. The wait is in calendar days.
- The trail marks a report's desk "Requester’s report", and the slip never quotes their limit.
- Where an absence covers a day off, the page gives the absence.
- "Who's away" includes days off, and leaves out closed days. The cards and Everyone's "That day"
  give each person's own state, so someone may be "In" on a Saturday.
- While Everyone is being worked out, it shows gray bars, and never an earlier request's rows.
- A trail that's cut off at the window's foot says that there's more.

### Suggested stand-ins

- A stuck slip suggests a stand-in for the first person in the trail who's away with none, and whose
  limit there covers the amount. It's the colleague who's in and has the lowest limit that covers
  the amount. A tie goes to the first in the handoff form's list, which is by name.
- The requester and their reports are never suggested, or given a stand-in.
- "Set up this handoff" opens the form with no cap, and with its usual dates if they include the
  request's day, or else that day alone. The chart changes only at Save, and the suggested person
  then signs.

### Editing

- A chart is always sound. It has at least one person, each with a name and an id of their own.
  Reporting lines have no circles, everyone who's named exists, and nobody is their own stand-in or
  lead. No two of a person's absences, or of their handoffs, overlap, and each of their dotted lines
  names a different project. The week has a working day, and holidays have names and don't overlap.
- When someone is removed, their reports move to their manager, and the handoffs and dotted lines to
  them end.
- A new handoff's usual dates are the earliest whole run of days without a handoff, within one
  absence, that ends on or after the request's date and isn't all closed days. They're blank if
  there's none.
- The handoff form warns of a stand-in's time away or days off. It says that the handoff wouldn't be
  used just when each of its days is closed or finds its owner in.
- A form or a removal is refused if another tab has changed what it edits, or renamed its person,
  since it was opened. Undo, Redo and replacing the chart are refused if this tab has missed a save.

### Names and sums

- Names are compared without their case, accents and outer spaces. Two people may share one. A
  person's form then gives each namesake's title and manager, and Save still works.
- Leaving "Who's asking" takes a person if the text is their whole name and nobody else's, or if the
  list shows them alone. A blank changes nothing. Any other text gets a message that says who's
  still asking, until the field is next left or someone is chosen.
- Sums are in dollars, and a limit is for one request. A sum may have one leading "$", and commas
  between thousands. Cents may follow a comma if the browser's language writes them so. Text that
  isn't a sum stays, marked in red.

### Saving and files

- The sample and a new chart work Monday to Friday. Until the sample is edited, its dates count from
  this week's Monday, and its cases are offered. It's stored as `{}`, and a file of just `{}` opens
  as the sample.
- Once a file is opened, its first person with a manager is asking, or else its first person.
- A warning stays in sight while the chart can't be saved.
- The saved chart that was last found unreadable can be downloaded from the ⋯ menu, even after edits
  and reloads. The folder button opens it once it's mended, and until then says why it can't.

### The chart and phones

- A card with a handoff's dates shows the most that the handoff allows.
- A window counts as a phone if it's under 640 pixels wide, or under both 1,152 wide and 500 high.
- On a phone, held either way, the chart opens with the signer's card in sight, even if the
  requester's then isn't. If it's centered on someone else, it draws back to show them and the
  signer. If the phone is turned while the chart is across the middle of its screen, the page stays
  at the chart.

## Limits

Stet's pages are experimental, and this one has been tried only in Chromium.

### In asking

- People with the same name count as two. So a namesake of the requester can be suggested, and
  someone who's entered twice can sign for themselves. Two spaces inside a name make it another
  name, of which the form doesn't warn.
- A suggested handoff's other days may still be stuck.
- Removing the requester makes it the request of the first person in the chart.
- "US$2,400" is refused, though the page shows sums so in some browsers, such as British ones.

### In the chart

- If the signer is both a manager and a project's lead, both of their cards are marked "Signs", even
  for a request that isn't charged to the project. The trail is right.
- A chart that's centered on someone other than the requester may have none of the trail's marks, or
  no card for the signer. On a phone it may draw back too far to read.
- A phone shows the signer's card if the chart's heading and buttons leave 112 pixels below them.
  That's been tested down to 568 × 320, with names of 60 letters.
- With 5,000 people, six to a manager, on four cores, a key showed within 0.15 s and Everyone within
  0.7 s. With 50 levels of managers, those were 0.2 s and 2.3 s.

### In editing and saving

- A form is dropped without asking by Escape or a reload, or if another tab removes the person whose
  record is open. A browser that crashes can lose the last minute of edits.
- Undo goes back 100 steps, and is lost at a reload or an edit in another tab.
- A removal checks only the leaver's own record for changes, and not who reports or hands off to
  them.
- Every unreadable chart stays in the browser's storage. Large ones can fill it and stop all saving,
  and nothing on the page discards them.
- A tab whose save failed stays unsaved once another tab has saved. Its warning stays too.
- If the saved chart is damaged while the page is open, the warning says "this is the sample",
  though the last good chart shows until a reload.

## The code

| In site/src | Job |
|-|-|
| people, weekdays, schedule, problems | A person's record, when the company works, and what makes a chart sound |
| org, org/ | A chart and its lookups, its saved shape, its changes and their specification |
| attempts, routing, coverage, turns | Who signs, on one day and on many |
| suggestions | The handoff that would get a stuck request signed |
| proofs/ | The lemmas, in a file for each module that has any |
| names, sums | Comparing and finding names, and reading a typed sum |
| steps, wording | The words of the trail and the slip |
| layout, drawing, close_up | Where the cards and lines go, and what a phone shows of them |
| sample, stored, chart_file | The first chart, what the browser stores, and the file format |
| company, unreadable, asking, clock, screen, phone_canvas | The page's state |
| form_parts, entry_list | How every form is saved, and how every entry is deleted |
| The other .stet files | Views, starting from app.stet |
| helpers.tests, page_helpers.tests, model.tests | What the tests share |

The spec functions and the tests' plain models look like copies of the code on purpose. Keep them
apart from it, so that one slip can't change both.

The page uses Stet's look, icons, avatar, combobox, dialog, menus, tabs, toasts, tooltips, uploads,
data_table, zoomable and undo. It leaves out these parts:

- tree_view gives each person one parent, so it can't show stand-ins or dotted lines.
- panes don't suit a page that scrolls as one document, and becomes one column on a phone.
- shortcuts aren't needed, since the few commands are all buttons.
- toasts aren't used for a name that wasn't taken. A phone's keyboard would cover one, and it could
  go on naming someone who's no longer asking.
- combobox isn't used in the dialogs, where a plain select can't be left with half a name in it.
