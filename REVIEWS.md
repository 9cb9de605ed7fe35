# Reviews

## 2027-01-08, of 6b3dbcd

The built page was driven in Chromium, with today as Monday, March 1, 2027. No signer, trail or
suggestion was wrong. The three bugs below all need an unusual chart.

### Bugs, worst first

**1. An unreadable chart that's been downloaded and mended can't be opened.**

- Input: add a report, Ola, to the sample. Cut the last `}` off the `organization` entry in the
  browser's local storage, and reload. Choose ⋯, "Download the unreadable chart". Put the `}` back
  in that file, and open it with the folder button.
- Right answer: the chart comes back, with Ola. README.md offers the download "to mend by hand", and
  the mended text is just what the page had saved. Put back in local storage, it's read.
- What it did: "That file couldn’t be opened as a chart. line 1: the name at column 2 isn't allowed
  here". The folder button also asks for .json files, and the download is a .txt. It opens once the
  outer `{"org": … }` is removed as well, but neither the page nor README.md says so.

**2. With thousands of people, the Everyone tab freezes the page at each key.**

- Input: open a file of 10,000 people, listed by name, with random names. Each manager has six
  reports, limits fall by level from $100,000 to $500, everyone has one ten-day absence, and 70% of
  those have a handoff. It fits in the browser's storage. Choose Everyone, and type 24000 as the
  amount.
- Right answer: the table within a few seconds, and a field that keeps up. README.md gives no limit
  on size, and on the Chart tab the same chart answers a new amount in 0.1 s.
- What it did: each key took 39 to 88 s, and the five took 4½ minutes. With 5,000 people and three
  absences each, they took 51 s. A new amount took about 3 s with 2,000, and 1 s with 1,000.

**3. On a phone, the chart of someone with very many reports opens on empty space.**

- Input: at 360 × 740, open a file in which Top, with a limit of $9,000, manages Mid, who has 150
  reports. Mid asks for $2,400. Scroll to the chart's heading.
- Right answer: Top's card shows. README.md says that "on a phone, the chart opens with the signer's
  card in sight".
- What it did: below the heading, the screen has no card at all. Top's is 757 pixels down the chart,
  and takes more scrolling to find. It's out of sight with 120 reports too, and in sight with 80.

### For the owner to decide

Each of these was seen, and README.md allows it or names it as a limit.

- **Someone who's entered twice is suggested to sign for themselves.** Add a second Sam Okafor under
  Marcus, with $2,500. Sam's $2,400 on Mar 18 then says "Sam Okafor could sign it for Priya Raman".
  The form's note about a shared name doesn't show if the name is typed with two spaces inside it.
- **The suggestion can pass over the first person who's away,** though the ticket says to take them.
  Sam's $7,500 on Mar 18 suggests Wen for Marcus, since Priya has only $5,000 to hand on. Should it
  suggest nothing there?
- **A suggested handoff can leave part of the gap.** Sam's $12,000 on Mar 18 suggests Grace for
  Marcus, for Mar 17–19. Mar 19 stays stuck, since it's her day off. The form does warn of that.
- **A removal can move people whom its question didn't mention.** While "Remove Grace Kim?" is open,
  give her a report in another tab. The removal goes ahead, and that report moves to Ingrid.
- **A reload makes a replacement final.** After "Bring back the sample" and a reload, the old chart
  is gone. The question warns of that.
- **A tab can stay unsaved after there's room again.** If its save failed and another tab has saved
  since, its later edits aren't saved either. Its warning stays, and the other tab's work is kept.
- **A half-filled form is dropped without a word,** by Escape, or when another tab removes the person
  whose record it edits.

### What else was tried, and held

- About 1,400 requests on random charts of 2 to 14 people, on a desktop and a phone, against a model
  written for this review. They had caps, circles, leads, days off and holidays. The trail, signer,
  limit, stuck days, offered day and suggestion all agreed. Each of some 100 suggestions was saved,
  got the request signed by its stand-in, and was undone.
- Sums at the largest size, in other digits and in German. Dates with a short year and up to the end
  of 9999, far time zones, and a form left open over Sunday midnight.
- Files that were cut short, empty, opened twice, or had a byte order mark, a repeated field or a
  huge id. Replacing a chart, and getting it back by Undo and from a download.
- Double clicks, renaming the project that's being charged, two tabs, and full storage.
