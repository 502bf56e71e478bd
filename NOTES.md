# Notes

## Open questions
SPEC.md is a brief, so these were decided here. The owner may want them otherwise.

- **What breaks a long assignment?** A substitute's assignment is the teacher's teaching days in a
  row on which they took at least one period. Weekends, closures and days on which the teacher has
  no classes neither count nor break it. Half days count. One missed day starts it again.
- **Is pay by the day or by the period?** By the period, since the spec pays each period once. A
  whole day is worth the periods taught in it.
- **Which rates give the back pay, if they changed during the assignment?** Each earlier day is
  topped up to the long rate of that day.
- **Does a colleague need the class's credential?** No. Any free teacher of the same school may
  cover a period.

## Rules that must always hold
1. Nobody covers two rooms at once, and a teacher's own class counts as a room.
2. Nobody is sent between schools without the time to travel.
3. A substitute is only given classes that suit their credentials.
4. Each period is paid once, to whoever covered it, at the rate that the district's rules give.
5. Reaching the long assignment threshold adds the exact back pay for its earlier days.
6. A day that has been paid, and a statement that has been issued, never change.
7. Only the pay office and the person paid can see a statement.
