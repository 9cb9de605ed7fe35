# Who Signs for This

The manager is away, her deputy is too, and a purchase is waiting. This page follows an
organization's managers, dotted lines and stand-ins to find who can approve a request on a given day.

- **Ask.** Say who's asking, for how much, and when. The slip names the signer, and the trail
  explains each desk on the way. A stuck slip suggests a handoff that would get it signed. The sample
  company has six cases to try.
- **Look ahead.** The calendar strip names the signer on each day of four weeks, and marks the days
  that have none. The Everyone tab counts those days for each person. "Working days" sets the
  company's week and its holidays, and the strip grays the days when it's closed.
- **Browse and edit.** Choose a card to center the chart on it. That person's record is underneath,
  with their limit, days off, time away, handoffs and dotted lines. Edits can be undone.
- **Make it yours.** The ⋯ menu starts a new chart or downloads this one, and the folder opens a
  download. The chart is kept in your browser, and nothing is sent anywhere.

It's written in Stet, whose pages are experimental, and it has been tried only in Chromium.

    stet run --watch                 # Serves the page on this computer.
    stet prove --thorough
    stet test --thorough --scripts
    stet release                     # Writes the site to site/dist.

## Rules

These add to the brief in SPEC.md.

- **Nobody is asked on a closed day,** which is a holiday or a weekday that the company doesn't work.
  The slip says "Closed" and names the holiday, or else the weekday. A closed day isn't a stuck day,
  and two stuck days are one gap if only closed days lie between. The week has at least one working
  day, each holiday has a name, and no two holidays share a day.
- **A person is away on their days off,** which are weekdays that they never work, whether they're
  an approver or a stand-in. A handoff covers the days off within its dates. Where an absence covers
  the day too, the page gives the absence.
- **A closed or stuck request is offered the earliest later day with a signer,** however far off,
  and that signer is named. The wait is in calendar days.
- **A stuck slip suggests a stand-in** for the first person in the trail who's away with none that
  day. It's the colleague who's in and has the lowest limit that covers the amount, and a tie goes to
  the first in the handoff form's list. "Set up this handoff" opens that form, with no cap, and with
  its usual dates if they include the request's day, or else that day alone. The chart changes only
  when it's saved.
- **A suggested handoff gets the request signed,** by the person who was suggested. The other rules
  still hold, so the requester and their reports are never suggested, or given a stand-in. Nor is a
  stand-in suggested for someone whose limit in the trail is below the amount: the next person who's
  away with none is taken instead. So for Sam's $7,500 on the sample's stuck Thursday, it's Wen for
  Marcus, since Priya has only $5,000 to hand on.
- **Nobody signs for someone above them.** Anyone who reports to the requester, directly or through
  others, is passed over, as a stand-in or as a project's lead. A dotted line isn't reporting. Their
  desk ends that line, whether they're in or away and whatever their limit, and the request goes to
  the next approver. The trail marks the desk "Requester’s report", and the slip never quotes their
  limit.
- **A handoff raises nobody's limit.** A stand-in gets the lowest of their own limit, the limits of
  those before them in the chain, and any caps. So a stand-in whose own limit is $0 can sign
  nothing. A manager who's reached later in their own right has their full limit.
- **A request never passes through its requester** to someone whom they chose. It goes up instead.
- **A project's lead is asked first,** and only about a request that's charged to the project. After
  the lead and their stand-ins, the "next manager" is the requester's.
- **Two people may share a name.** While the name in a person's form is someone else's too, ignoring
  case, accents and outer spaces, the form says so, with each namesake's title and manager. Save
  still works.
- **A name that's typed as the requester is taken, or the page says that it wasn't.** Leaving "Who's
  asking" takes a person if the text is their whole name and nobody else's, ignoring case, accents
  and outer spaces, or if the list shows them alone. Any other text gets a message that says who's
  still asking, until the field is next left or someone is chosen. A blank changes nothing.

Some smaller rules:

- A handoff is used only while its owner is away, and its dates include both ends, as a holiday's
  do. Its form says that it wouldn't be used just when each of its days is closed or finds its
  owner in.
- A new handoff suggests the earliest run of days without a handoff, within one absence, that ends
  on or after the request's date and isn't all closed days. It gives the whole run, or no dates if
  there's none.
- "Who's away" includes days off, and leaves out closed days. The cards and Everyone's "That day"
  still give each person's own state on a closed day, so someone may be "In" on a Saturday.
- A person may have all seven days off. The handoff form warns of a stand-in's days off.
- A chart from before there were working days opens with all seven, no holidays and no days off.
  The sample and a new chart work Monday to Friday.
- Sums are in dollars, and a limit is for one request.
- Every field for a sum accepts one leading "$", and commas between thousands. Cents may follow a
  comma too, if the browser's language writes them so. Text that isn't a sum stays, marked in red.
- Someone with no manager can get a signature only by a dotted line, to someone who isn't below them.
- A form or a removal is refused if another tab has changed what it edits, or renamed its person,
  since it was opened. Undo, Redo and replacing the chart are refused if this tab has missed a save.
- A warning stays in sight while the chart can't be saved. A saved chart that can't be read can be
  downloaded from the ⋯ menu, to mend by hand. The folder button opens it once it's mended, and
  until then gives the reason that it can't. The download is the chart that was most recently found
  unreadable, after any edits and reloads. Earlier ones stay in the browser's storage.
- A card with a handoff's dates shows the most that the handoff allows.
- The sample's dates count from this week's Monday until it's edited. Its cases are offered only
  until then. An unedited sample is stored only as `{}`, so a browser that had the old one now has
  the new, and a file of just `{}` opens as the sample.
- On a phone, whichever way it's held, the chart opens with the signer's card in sight, even if the
  requester's then isn't. If it's centered on someone else, it draws back to show them and the
  signer. If the phone is turned while the chart is across the middle of its screen, the page stays
  at the chart. A window counts as a phone if it's under 640 pixels wide, or under both 1,152 wide
  and 500 high.
- A trail that's cut off at the window's foot says that there's more.

## Limits

- People with the same name count as two, so someone who's entered twice, in spite of the form's
  note, can sign for themselves.
- Cards and lines are marked with the trail only where they show the authority that it used, so a
  chart that's centered on someone other than the requester may have no marks.
- A phone shows the signer's card if the chart's heading and buttons leave 112 pixels of the screen
  below them. That's been tested down to 568 × 320, with names of 60 letters. A chart that's
  centered on someone else may have no card for the signer, or may draw back too far to read.
- Escape and a reload drop a form without asking.
- A browser that crashes can lose the last minute of edits.
- A removal checks only the leaver's own record for changes, and not who reports or hands off to them.
- Everyone has been timed with 5,000 people, six to a manager, each with a ten-day absence, in
  Chromium on a four-core server. Each key showed within 0.15 s, and the table was right 0.7 s after
  the last key or after opening the tab. With 50 levels of managers, those were 0.2 s and 2.3 s.
  Meanwhile the table shows gray bars, and never an earlier request's rows.
- Undo goes back 100 steps, and is lost at a reload or an edit in another tab.

## The rules, and how they're checked

The proofs assume that memory doesn't run out, and none of them covers the screen. It's only tested
that the page reads what's typed, and shows what's found.

**Proved of the search,** for every chart and every request by someone in it. The claims are on
`route`, which the page calls, and its helpers.

- The approvers are the lead of the project that's charged, if any, and then the requester's
  managers from the nearest up. None is asked twice in their own right.
- Nobody approves their own request, even as a stand-in.
- No request is signed by anyone who reports to its requester, at any depth, or on such a person's
  behalf. Their desk ends that line, and nobody else is passed over as a report.
- A handoff applies only between its stated dates, and only while its owner is away.
- A handoff never raises a spending limit. What's signed is within the limit of the signer, the
  limits of those they stand in for, and every cap between them.
- If stand-ins point at each other, the next approver is asked.
- Nobody is asked, and so nobody signs, on a holiday or on a weekday that isn't worked.
- Nobody signs during an absence, or on their own day off.
- The first person reached who can sign is the answer. On a working day, it's "nobody" only if no
  approver can sign, and nor can any stand-in that these rules lead to.
- The search always ends, and never panics.
- The "highest limit" that's worked out for the slip is the highest among the approvers who don't
  report to the requester. Which reason the slip gives is only tested.

**Proved of other days,** in `coverage.stet`, `schedule.stet` and `turns.stet`.

- The calendar's signer for a day is the one that the search finds for the same request on that day,
  and its stuck days are just the working days that have none. Choosing the four weeks, and joining
  the days into bars and gaps, are only tested.
- The day that a closed or stuck request is offered is the earliest later one that has a signer. If
  none is offered, no later day has one.
- The handoff form's check finds that a handoff "wouldn't be used" just when its owner isn't away on
  any working day within its dates.

**Proved of a suggested stand-in,** in `suggestions.stet` and its proofs. It's only tested that the
page gives it everyone in the chart to choose from, in the order of the handoff form's list.

- If the handoff is saved as it was suggested, and the chart hasn't changed, it's accepted and the
  suggested person signs that request. Its other days may still be stuck.
- The requester and their reports are never suggested, or given a stand-in.
- Among everyone else, the handoff is from the first person in the trail who's away with no stand-in,
  and whose limit in the trail covers the amount. It's to the person who's in that day and has the
  lowest limit that covers the amount. A tie goes to the first in the list.
- A stuck request has a suggestion whenever both of those people exist. A signed or closed one has
  none.
- The handoff has no cap, and includes the request's day. Which other days it has is only tested.

**Proved of charts and edits,** in `problems.stet`, `org.stet` and `people.stet`.

- Every chart is sound. It has at least one person, each with a name and an id of their own.
  Reporting lines have no circles, everyone who's named exists, and nobody is their own stand-in or
  lead. No two of a person's absences, or of their handoffs, overlap, and each of their dotted lines
  names a different project. The week has a working day, each holiday has a name, and no two
  holidays overlap. This is checked at run time, on every edit and load. The proof is that no chart
  skips the check, and that it refuses all unsound charts and no others. Which message it gives is
  only tested.
- An accepted change, to a person, the week or a holiday, does just what it says, and leaves the
  rest of the chart alone. When someone leaves, their reports move to their manager, and the
  handoffs and dotted lines to them end.
- A change is refused just when it would make the chart unsound, or what it edits has changed or
  gone. The chart then stays as it was. A removal looks only at the leaver's own record, and not at
  who reports or hands off to them. It's only tested that a form is also refused once its person has
  been renamed, and that a form with two changes makes both or neither.
- Any dates that "Add a handoff" fills in are within one absence, share no day with another of that
  person's handoffs, have a working day, and end on or after the request's date. It's only tested
  that they're the whole of the earliest such run, and are filled in whenever there is one.

**Only tested.**

- That the page asks about what was typed, and shows what was found. The slip and its suggestion,
  the trail, the chart, the calendar and the table are compared with a plain model, on generated
  charts of five people, with generated weeks, holidays and days off.
- That "Set up this handoff" fills the form with the suggestion, and changes nothing until Save.
- That a chart with seven working days, no holidays and no days off gets the answers that it did
  before there were any, and that the old sample opens so from a file or from the browser.
- That a request which reaches none of its requester's reports has the trail that it would have if
  they had none.
- That a typed requester is taken or pointed out, on generated names and ways of leaving the field.
- The note about a shared name, and the reading of sums.
- That each form proposes the right change. Each field is edited alone, and the whole chart is read
  back.
- That the unreadable download is the latest, and that it opens as it was saved once it's mended.
- That someone new never gets the id of someone who has gone. Ids are random, so this is only very
  likely.
- The trail's words, the "Who's away" lanes, the chart's layout and lines, what's in sight, undo,
  saving, files, and edits from two tabs.
- That with 5,000 people a key shows within half a second, and Everyone within five, which
  test/large_company.py times in Chromium. That the table never shows an earlier request's rows.
- That nothing outside the search panics or hangs.

## The code

| In site/src | Job |
|-|-|
| people, problems, org | What a chart is, and how it changes |
| weekdays, schedule | When the company works |
| turns | The few days that stand for all later ones |
| attempts, routing, coverage | Who signs, on one day and on many |
| suggestions | The handoff that would get a stuck request signed |
| proofs/ | The lemmas behind the claims about who signs, and when |
| steps, wording, layout, drawing | The trail's words and the chart's geometry |
| sums | Reading a sum that's typed |
| sample, chart_file | The first chart, and the file format |
| company, asking, screen | The page's state |
| The rest | Views, starting from app.stet |

The page uses Stet's look, icons, avatar, combobox, dialog, menus, tabs, toasts, tooltips, uploads,
data_table, zoomable and undo. It leaves out these parts:

- tree_view, since an outline gives each person one parent, and can't show stand-ins or dotted lines.
- panes, since the page scrolls as one document, and becomes one column on a phone.
- shortcuts, since its few commands are all buttons.
- toasts for a name that wasn't taken, since a phone's keyboard would cover one, and it could go on
  naming someone who's no longer asking.
- combobox inside the dialogs, where a plain select can't be left with half a name in it.
