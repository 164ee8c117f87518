# Notes

## Open questions
SPEC.md is a short brief, so these were decided here. The owner may want them otherwise.

- **Who may act for a member?** The brief has no sign-in. The worker listens on a socket in a private folder, and trusts whoever can open it to name the member, add credit or be a printer. Members are meant to reach it through a kiosk or a portal that knows who they are.
- **How do printers talk?** The brief names no protocol, so README.md defines a small one, and each real printer needs an adapter. The worker never opens a document. It passes on the document's name, and takes the member's word for its length.
- **What does a sheet cost?** One page's price for each printed side, by paper size and by whether the job is in color. A blank back is free. A job is all color or all black and white.
- **May a half-printed copy move to another printer?** Not for a jam or an empty tray: it waits, so that it ends up in one piece. It moves only if the operator takes its printer out of service.

## Rules that must always hold
1. I pay for each sheet that a printer confirmed, once, and for nothing else, even if the worker or the printer restarts.
2. Credit that was reserved and not used comes back to me, and I can never spend more than I was given.
3. Every copy has the pages that I asked for, in order, with the right back on each front. After a jam it goes on from the first sheet that wasn't confirmed.
4. Nobody else's sheets land in the middle of my copy.
5. A long job doesn't hold me up: at a printer that can do my job, each other member gets at most one turn before mine.
6. My job only goes to a printer that has its paper, its color and its two sides.
7. I'm told every tray that holds my work, and what it cost.
