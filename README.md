# Who Signs for This

The manager is away, her deputy is too, and a purchase is waiting. This page follows an
organization's managers, dotted lines and stand-ins to find who can approve a request on a given day.

- **Ask.** Say who's asking, for how much, and when. The slip names the signer, and the trail
  explains each desk on the way. The sample company has six cases to try.
- **Look ahead.** The calendar strip names the signer on each day of four weeks, and marks the days
  that have none. The Everyone tab counts those days for each person.
- **Browse and edit.** Choose a card to center the chart on it. That person's record is underneath,
  with their limit, time away, handoffs and dotted lines. Edits can be undone.
- **Make it yours.** The ⋯ menu starts a new chart or downloads this one, and the folder opens a
  download. The chart is kept in your browser, and nothing is sent anywhere.

It's written in Stet, whose pages are experimental, and it has been tried only in Chromium.

    stet run --watch                 # Serves the page on this computer.
    stet prove --thorough
    stet test --thorough --scripts
    stet release                     # Writes the site to site/dist.

## Open questions about the brief

Where the brief could be read two ways, the page takes the cautious one.

- **Whose limit does a handoff never raise?** Anyone's. A stand-in gets the lowest of their own
  limit, the limits of those before them in the chain, and any caps. So a stand-in whose own limit
  is $0 can sign nothing. A manager who's reached later in their own right has their full limit.
- **What if the requester is the stand-in, and has a stand-in too?** The request goes up. It never
  passes through its requester to someone whom they chose.
- **What does a dotted line allow?** Its lead is asked first, and only about a request that's
  charged to the project. After the lead and their stand-ins, the "next manager" is the requester's.

Some smaller rules:

- A handoff is used only while its owner is away, and its dates include both ends.
- Weekends are ordinary days, sums are in dollars, and a limit is for one request.
- Someone with no manager can get a signature only by a dotted line.
- The sample's dates follow today's until it's edited. Its cases are offered only until then.

## The rules, and how they're checked

**Proved,** for every chart and request, of any search that returns an answer. The claims are in
`people.stet`, `org.stet`, `attempts.stet` and `routing.stet`, in site/src.

- Nobody approves their own request, even as a stand-in.
- A handoff applies only between its stated dates.
- A handoff never raises a spending limit. What's signed is within the limit of the signer, the
  limits of those they stand in for, and every cap between them.
- Following stand-ins always ends. If they point at each other, the next approver is asked.
- Nobody signs on a day when they're away.
- The approvers are just the project's lead, who comes first, and the requester's managers. Without
  a project they're asked from the nearest up. The managers' order after a lead is only tested.
- The first person reached who can sign is the answer. The answer is "nobody" only after every
  approver has been tried, so never while one of them is in and could sign.

**Checked on every edit, and whenever a chart is loaded.** Reporting lines have no circles, everyone
who's named exists, nobody is their own stand-in or lead, and no two of a person's absences, or of
their handoffs, overlap. It's proved that no chart skips this check, and that a refused change leaves
the chart as it was. That the check catches each of those problems is only tested.

**Only tested.** The trail's words, the calendar, the next day that has a signer, the chart's layout
and lines, the table, the forms, undo, saving and files. So is that a search never panics, and that
the climb through managers ends. The search is also compared with a plain model on generated charts.

## The code

| In site/src | Job |
|-|-|
| people, problems, org | What a chart is, and how it changes |
| attempts, routing, coverage | Who signs, on one day and on many |
| steps, wording, layout, drawing | The trail's words and the chart's geometry |
| sample, chart_file | The first chart, and the file format |
| company, asking, screen | The page's state |
| The rest | Views, starting from app.stet |

The page uses Stet's look, icons, avatar, combobox, dialog, menus, tabs, toasts, tooltips, uploads,
data_table, zoomable and undo. It leaves out these parts:

- tree_view, since an outline gives each person one parent, and can't show stand-ins or dotted lines.
- panes, since the page scrolls as one document, and becomes one column on a phone.
- shortcuts, since its few commands are all buttons.
- combobox inside the dialogs, where a plain select can't be left with half a name in it.
