# Reviews

## 2027-01-09, at 3790ede

All of this was seen on the built page, in Chromium.

**Tried.** 400 random plans with pins, marks, embargoes and ties, against a model written for this
review from README.md's steps and the code's reading of them. The ribbons and the running order
agreed at every minute, as did Never seen and a preview of each. Also keys inside forms, double
clicks, half-typed and impossible dates, odd headlines, editing an earlier entry, two tabs, full
storage, replacing a night and undoing that, files that are cut short, empty, reformatted or opened
twice, tabs that run the two older versions, and 900 stories (0.24 s a change). No story showed
outside its hours or twice, no pin was pushed, and no unsuitable neighbors met.

### Bugs

Each starts in an empty night. Bookings run until 08:00, and a page is listed from the lead.

**1. A story that's booked for the lead can't move up, so the lead stays empty or goes to a lower
story.** Book Cruises as the lead from 20:00, and pin Flights 5th from 20:00. Book Crash as the lead
from 22:00, with both of them as its unsuitable neighbors. Cruises and Flights aren't marked against
each other.

- *Right answer:* Cruises still leads at 22:00. Crash can't, and the ticket says that when no booked
  story takes the lead, the highest booked story moves up. README.md passes a story over only if it's
  pinned or has a pinned unsuitable neighbor, and Cruises has neither. Booked 2nd or 6th, it does lead.
- *What it did:* from 22:00 to 08:00 the page is a hole, Cruises ("Pushed from Lead"), two holes,
  Flights and a hole. Crash is never seen. The report says that Crash is kept out of the lead, and
  nothing about Cruises.
- Add Rovers, booked 6th from 20:00. At 22:00 Rovers "moves up to the lead", and Cruises "is pushed
  down to 2nd". So the booked lead loses its place to the story that's booked lowest.
- Without Rovers, and with Flights pinned 6th, Cruises "leaves, to avoid an unsuitable neighbor" at
  22:00, and Flights is alone on the page all night.

README.md's Limits allow that a story can be kept down by a neighbor that isn't showing, but not that
it then misses its turn to move up.

**2. Only the first story that's passed over is reported (minor).** Pin Crash 2nd and Budget 3rd. Book
Flights 4th, Cruises 5th and Rovers 6th, all from 20:00. Mark Crash against Flights and Cruises.

- *Right answer:* the report says of both Flights and Cruises that they're kept out of the lead, since
  README.md says that it does so for a story that's passed over.
- *What it did:* Rovers moves up past both, and the report names only Flights. (README.md also says
  that the report gives the story that would lead if nothing were marked, so the two rules disagree.)

### For the owner to decide

These follow README.md or fall in a gap that it names, but could hurt. The worst is first.

- **An embargo with the night's own date can lift a day early.** In Friday's night, 00:30 with Friday's
  date has already passed. It's saved with no warning, and the story shows from 20:00.
- **Moving up can take the booked lead off the page.** Book Crash as the lead, pin Flights 3rd as its
  unsuitable neighbor, and book Rovers 5th. Rovers leads and Crash is never seen, where it used to
  show 6th. The report does say so.
- **Pinning the ferry brings back the ticket's complaint.** In its case 1 with Ferry pinned, Rovers
  leads above Ferry from 02:00. With Rovers unbooked, the quiz does.
- **A tab that runs an old version damages closed nights.** After one change in a tab from before
  moving up, a closed night that Ferry led shows Quiz leading, with no warning. One change in a tab
  from before dates replaces the current night with the sample, and empties Earlier nights.
- **A replaced night is gone after a reload.** "Load the sample night" doesn't ask first, and Undo is
  the only way back. Escape also drops a half-filled form without asking.
- **An open form can switch stories.** Choose Ferry in Book a story, or as a new story's unsuitable
  neighbor, and load the sample for the same date in another tab. The field changes to "Budget passes
  by a single vote" with no warning, and saving books or marks that one.
- **Headlines that look the same can be two stories,** each with its own embargo: "Ferry's out" with a
  straight and a curly apostrophe, or "Ferry" with and without a zero-width space.
- **A move across a hole hides a stale page.** With Storm leading, and Rovers booked 3rd and 4th in
  turn every 90 minutes, a site that closes its gaps never changes. Only the stale lead is reported.
- **The slow case of moving up is slower than Limits says** if its 60 stories arrive five minutes
  apart: 3.8 s a change, and not 0.8 s. It's contrived.

## 2027-01-09, a second look, at cf72c4f

All of this was seen on the built page, in Chromium, with mouse, key and touch input.

**Tried.** Mostly the controls, which aren't proved: dragging at several window sizes and scroll
positions, typing a bar's times and then pressing something else, where the focus goes and what Delete
then does, touch on a phone, the menus, the neighbors' field, retyping and erasing a date, two-digit
years, sorting and searching Stories, reordering the reserves, and dark mode. Also headlines that
differ by a sign, an accent or a letter's case, files with a byte order mark, a repeated id or key, or
bad text, and 100 stories with 250 marks (0.1 s a change). I searched a model of 500,000 small plans
for needless holes and an empty lead, and tried two of its finds on the page. Its shortest cases of an
empty lead were all bug 1 of the review above.

### Bugs

Each starts on the sample night, in a window of 1920 by 1080.

**1. A bar that's dragged sideways can jump to another position, even the lead.** With the Report tab
showing, scroll to the foot of the page, where the bars and the whole report are in sight together.
Drag the middle of "Rovers reach the final on penalties" (4th, 21:45–07:00) an hour to the right,
keeping the pointer level, and let go.

- *Right answer:* it's booked 4th, 22:45–08:00, as it is when the page isn't scrolled. The pointer
  never moved up or down.
- *What it did:* as the bar reaches 22:35, the report gets shorter and the page slides down under the
  pointer. The bar goes to 2nd and then to Lead within four pixels. It's saved as **Lead,
  22:45–08:00**, and the football leads over the budget until 00:30. The jump can be seen and undone,
  but there's no warning.
- It's the same at 1440 by 1000 and at 1366 by 768. "Live: floods and road closures", dragged level
  by two hours to the right, goes from a pinned 3rd to a pinned lead.

**2. After a bar's time is typed, the next click can be lost, or the next drag change its row.** Don't
scroll. Select "Storm Ingrid closes in on the coast", type 22:00 over its end time, and without
pressing Enter, click the middle of Pin.

- *Right answer:* it's booked 20:00–22:00 and pinned. With 02:00 typed, the same click does pin it.
- *What it did:* the time is saved, but **the story isn't pinned**, and nothing says so. The Lead row
  loses a lane as the mouse button goes down, and Pin moves away from the pointer.
- At 1440 by 1000 it's the same. There, in place of Pin, drag the 5th row's "Border talks resume at
  dawn" an hour to the right, level. It's saved as 6th. Only click that bar, and Storm stays selected.

### For the owner to decide

These follow README.md or fall in a gap that it names, but could hurt. The worst is first.

- **A headline that differs by a comma gets round an embargo.** In the sample, book a new story
  "Shipyard to hire 2000 workers". It leads at 00:30 with no warning, though "Shipyard to hire 2,000
  workers" is embargoed until 06:00.
- **A story that's never seen can keep a reserve off a half-empty page,** with no pin involved. Book
  Cruises as the lead, Crash 4th, Flights 5th and Rovers 6th, with Holidays in reserve. Mark Crash
  against Cruises, Flights and Holidays. The page is Cruises, three holes, Flights and Rovers. The
  report says of Holidays that "The only room for it is next to an unsuitable neighbor", though its
  only one never shows. Unbook Crash, and Holidays fills 2nd.
- **Starting the next night closes one that's still running.** Done at about 01:00, to get ahead, it
  leaves the night that readers are getting unchangeable, and the form doesn't say that it isn't over.
  After a reload, Undo can't reopen it.
- **Nothing marks the night that the clocks go back.** On 30 October 2027 in London, an embargo of
  01:30 is shown like any other, though that time comes twice. A lead from then until 08:00 is
  reported as 6 h 30 min, which may be an hour short.
- **Typing both of a bar's times can save just one.** Select "Council backs night buses" (22:30–01:00),
  and type 02:00, Tab, 04:00 and Enter. The start is refused with a warning, and the end is taken, so
  it's booked 22:30–04:00.
- **The running order leaves out what expires at 08:00,** which is the form's default. Whoever follows
  it isn't told to take those stories down, and can't tell them from ones that last a week.
