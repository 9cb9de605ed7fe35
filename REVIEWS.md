# Reviews

## 2027-01-08, of 6b3dbcd

The built page was driven in Chromium, with today as Monday, March 1, 2027. No signer, trail or
suggestion was wrong. The three bugs below all need an unusual chart.

### Bugs, worst first

**1. An unreadable chart that's been downloaded and mended can't be opened.**

- Input: add a report, Ola, to the sample. Cut the last `}` off the `organization` entry in the
  browser's local storage, and reload. Choose ⋯, "Download the unreadable chart". Put the `}` back
  in that file, and open it with the folder button.
- Right answer: the chart comes back, with Ola. README.md offers the download "to mend by hand", and
  the mended text is just what the page had saved. Put back in local storage, it's read.
- What it did: "That file couldn’t be opened as a chart. line 1: the name at column 2 isn't allowed
  here". The folder button also asks for .json files, and the download is a .txt. It opens once the
  outer `{"org": … }` is removed as well, but neither the page nor README.md says so.

**2. With thousands of people, the Everyone tab freezes the page at each key.**

- Input: open a file of 10,000 people, listed by name, with random names. Each manager has six
  reports, limits fall by level from $100,000 to $500, everyone has one ten-day absence, and 70% of
  those have a handoff. It fits in the browser's storage. Choose Everyone, and type 24000 as the
  amount.
- Right answer: the table within a few seconds, and a field that keeps up. README.md gives no limit
  on size, and on the Chart tab the same chart answers a new amount in 0.1 s.
- What it did: each key took 39 to 88 s, and the five took 4½ minutes. With 5,000 people and three
  absences each, they took 51 s. A new amount took about 3 s with 2,000, and 1 s with 1,000.

**3. On a phone, the chart of someone with very many reports opens on empty space.**

- Input: at 360 × 740, open a file in which Top, with a limit of $9,000, manages Mid, who has 150
  reports. Mid asks for $2,400. Scroll to the chart's heading.
- Right answer: Top's card shows. README.md says that "on a phone, the chart opens with the signer's
  card in sight".
- What it did: below the heading, the screen has no card at all. Top's is 757 pixels down the chart,
  and takes more scrolling to find. It's out of sight with 120 reports too, and in sight with 80.

### For the owner to decide

Each of these was seen, and README.md allows it or names it as a limit.

- **Someone who's entered twice is suggested to sign for themselves.** Add a second Sam Okafor under
  Marcus, with $2,500. Sam's $2,400 on Mar 18 then says "Sam Okafor could sign it for Priya Raman".
  The form's note about a shared name doesn't show if the name is typed with two spaces inside it.
- **The suggestion can pass over the first person who's away,** though the ticket says to take them.
  Sam's $7,500 on Mar 18 suggests Wen for Marcus, since Priya has only $5,000 to hand on. Should it
  suggest nothing there?
- **A suggested handoff can leave part of the gap.** Sam's $12,000 on Mar 18 suggests Grace for
  Marcus, for Mar 17–19. Mar 19 stays stuck, since it's her day off. The form does warn of that.
- **A removal can move people whom its question didn't mention.** While "Remove Grace Kim?" is open,
  give her a report in another tab. The removal goes ahead, and that report moves to Ingrid.
- **A reload makes a replacement final.** After "Bring back the sample" and a reload, the old chart
  is gone. The question warns of that.
- **A tab can stay unsaved after there's room again.** If its save failed and another tab has saved
  since, its later edits aren't saved either. Its warning stays, and the other tab's work is kept.
- **A half-filled form is dropped without a word,** by Escape, or when another tab removes the person
  whose record it edits.

### What else was tried, and held

- About 1,400 requests on random charts of 2 to 14 people, on a desktop and a phone, against a model
  written for this review. They had caps, circles, leads, days off and holidays. The trail, signer,
  limit, stuck days, offered day and suggestion all agreed. Each of some 100 suggestions was saved,
  got the request signed by its stand-in, and was undone.
- Sums at the largest size, in other digits and in German. Dates with a short year and up to the end
  of 9999, far time zones, and a form left open over Sunday midnight.
- Files that were cut short, empty, opened twice, or had a byte order mark, a repeated field or a
  huge id. Replacing a chart, and getting it back by Undo and from a download.
- Double clicks, renaming the project that's being charged, two tabs, and full storage.

## 2027-01-08, second review, of 5a0fe21

The code is the same as above, so those three bugs are still open. This review looked at long runs
of edits, the cards and the table, the keyboard, damaged storage and other screens. It drove the
built page in Chromium, with today as Monday, March 1, 2027. No signer was wrong. There are two more
bugs.

### Bugs, worst first

**1. If a second chart becomes unreadable, one edit makes its download give the first one instead.**

- Input: add a report, Ola, to the sample. Cut the last `}` off the `organization` entry in the
  browser's local storage, and reload. Add a report, Bea. Cut the last `}` off again, and reload.
  Add a report, Cy. Choose ⋯, "Download the unreadable chart".
- Right answer: the chart with Bea, or a choice of both. It's the one that the page has just said
  "You can download yours" of, and README.md says that a saved chart that can't be read can be
  downloaded. After the first damage, the download does outlast an edit.
- What it did: it gave the older chart, with Ola and no Bea, and no warning. A reload doesn't help.
  Until Cy was added, the same item gave Bea's chart. That's still in local storage, but nothing on
  the page reaches it.

**2. On a phone that's held sideways, the chart opens without the signer's card, even in the sample.**

- Input: at 844 × 390, in the sample, choose Jonas Berg as who's asking, for $2,400 on Mar 1. Scroll
  to the chart's heading.
- Right answer: the card of Sam, who signs, is in sight, as it is at 390 × 844. README.md says that
  "on a phone, the chart opens with the signer's card in sight".
- What it did: it shows Helena, Marcus, Priya and their stand-ins, none of whom is in the trail.
  Sam's card is just below the screen, and scrolling finds it. It's the same at 740 × 360. Each
  further level of managers puts the card about 85 pixels lower.

### For the owner to decide

- **A large unreadable chart stops all saving.** With 3 MB of unreadable text as the saved chart, an
  edit or "Start your own chart" warns that it isn't saved, and "Bring back the sample" leaves the
  text there. Nothing on the page discards it. Should there be a way, once it's been downloaded?
- **A project's card can say "Signs" for a request that isn't charged to it.** Give Sam a dotted line
  for Atlas, led by Marcus. For his own team's $2,400 on Mar 8, both of Marcus's cards, "Manager" and
  "Leads Atlas", are marked as step 3 and "Signs". The trail is right.
- **A whole name that's typed in "Who's asking" is dropped** by Tab, or by a click on Amount. Only
  Enter or picking it from the list takes it. The field and the slip go on naming the last requester.
- **Removing the requester makes it someone else's request.** Ask as Priya and remove her. The slip
  turns to "Stuck", for Helena, who's first in the chart. It names her, but doesn't say why.
- **The page won't read its own sums in British or Canadian English.** It writes "US$2,400.50"
  there, and refuses that as an amount. README.md promises only a leading "$".

### What else was tried, and held

- About 570 random steps through the page's own controls, against a model written for this review:
  every form, deletions, removals, refused edits, Undo, Redo and reloads. After each, the saved chart,
  the people marked on the cards and the "Who's away" names agreed. So did Everyone's signers and
  stuck days, which were checked at every third step.
- Dates typed key by key, with a five-digit year or a part erased. Enter held down on Delete and on
  "Set up this handoff". A double click on Delete removes one entry.
- A form's chosen stand-in while another tab adds or removes people. The project that's charged while
  its line is edited, deleted and brought back.
- Eighteen odd files, with fractions of a cent, backward or impossible dates, repeated weekdays, and
  markup or control characters in a name. Each was refused with a reason, or came back the same from
  a reload and a download.
- Storage that's blocked altogether, the Back button, sorting Everyone, and ten browser languages.
- Upright phones, on 50 charts with up to 8 levels, 5 stand-ins in a chain and 30 reports. The
  signer's card was always in sight.
- The Chart tab with 10,000 people. Opening the file or a person's form, saving, Undo and each key
  took under 2 s.
