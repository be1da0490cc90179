# Reviews

## 2027-01-09, at 3790ede

All of this was seen on the built page, in Chromium.

**Tried.** 400 random plans with pins, marks, embargoes and ties, against a model written for this
review from README.md's steps and the code's reading of them. The ribbons and the running order
agreed at every minute, as did Never seen and a preview of each. Also keys inside forms, double
clicks, half-typed and impossible dates, odd headlines, editing an earlier entry, two tabs, full
storage, replacing a night and undoing that, files that are cut short, empty, reformatted or opened
twice, tabs that run the two older versions, and 900 stories (0.24 s a change). No story showed
outside its hours or twice, no pin was pushed, and no unsuitable neighbors met.

### Bugs

Each starts in an empty night. Bookings run until 08:00, and a page is listed from the lead.

**1. A story that's booked for the lead can't move up, so the lead stays empty or goes to a lower
story.** Book Cruises as the lead from 20:00, and pin Flights 5th from 20:00. Book Crash as the lead
from 22:00, with both of them as its unsuitable neighbors. Cruises and Flights aren't marked against
each other.

- *Right answer:* Cruises still leads at 22:00. Crash can't, and the ticket says that when no booked
  story takes the lead, the highest booked story moves up. README.md passes a story over only if it's
  pinned or has a pinned unsuitable neighbor, and Cruises has neither. Booked 2nd or 6th, it does lead.
- *What it did:* from 22:00 to 08:00 the page is a hole, Cruises ("Pushed from Lead"), two holes,
  Flights and a hole. Crash is never seen. The report says that Crash is kept out of the lead, and
  nothing about Cruises.
- Add Rovers, booked 6th from 20:00. At 22:00 Rovers "moves up to the lead", and Cruises "is pushed
  down to 2nd". So the booked lead loses its place to the story that's booked lowest.
- Without Rovers, and with Flights pinned 6th, Cruises "leaves, to avoid an unsuitable neighbor" at
  22:00, and Flights is alone on the page all night.

README.md's Limits allow that a story can be kept down by a neighbor that isn't showing, but not that
it then misses its turn to move up.

**2. Only the first story that's passed over is reported (minor).** Pin Crash 2nd and Budget 3rd. Book
Flights 4th, Cruises 5th and Rovers 6th, all from 20:00. Mark Crash against Flights and Cruises.

- *Right answer:* the report says of both Flights and Cruises that they're kept out of the lead, since
  README.md says that it does so for a story that's passed over.
- *What it did:* Rovers moves up past both, and the report names only Flights. (README.md also says
  that the report gives the story that would lead if nothing were marked, so the two rules disagree.)

### For the owner to decide

These follow README.md or fall in a gap that it names, but could hurt. The worst is first.

- **An embargo with the night's own date can lift a day early.** In Friday's night, 00:30 with Friday's
  date has already passed. It's saved with no warning, and the story shows from 20:00.
- **Moving up can take the booked lead off the page.** Book Crash as the lead, pin Flights 3rd as its
  unsuitable neighbor, and book Rovers 5th. Rovers leads and Crash is never seen, where it used to
  show 6th. The report does say so.
- **Pinning the ferry brings back the ticket's complaint.** In its case 1 with Ferry pinned, Rovers
  leads above Ferry from 02:00. With Rovers unbooked, the quiz does.
- **A tab that runs an old version damages closed nights.** After one change in a tab from before
  moving up, a closed night that Ferry led shows Quiz leading, with no warning. One change in a tab
  from before dates replaces the current night with the sample, and empties Earlier nights.
- **A replaced night is gone after a reload.** "Load the sample night" doesn't ask first, and Undo is
  the only way back. Escape also drops a half-filled form without asking.
- **An open form can switch stories.** Choose Ferry in Book a story, or as a new story's unsuitable
  neighbor, and load the sample for the same date in another tab. The field changes to "Budget passes
  by a single vote" with no warning, and saving books or marks that one.
- **Headlines that look the same can be two stories,** each with its own embargo: "Ferry's out" with a
  straight and a curly apostrophe, or "Ferry" with and without a zero-width space.
- **A move across a hole hides a stale page.** With Storm leading, and Rovers booked 3rd and 4th in
  turn every 90 minutes, a site that closes its gaps never changes. Only the stale lead is reported.
- **The slow case of moving up is slower than Limits says** if its 60 stories arrive five minutes
  apart: 3.8 s a change, and not 0.8 s. It's contrived.
