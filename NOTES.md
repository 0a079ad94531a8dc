# Notes

## Open questions

None.

## Rules that must always hold

1. No record is issued unless the fruit stayed cold for the schedule's whole time, in one unbroken stretch after precooling.
2. A minute earns credit only while every required probe is valid and, once corrected for its error, within the limit. Part of a minute earns nothing.
3. A gap longer than the destination allows breaks the stretch.
4. Fruit is never made to repeat a schedule that it has met, if its treatment has had that schedule or may switch to it. The guide offers every allowed switch that would finish the treatment.
5. A submitted value is never changed or removed. Switching schedules only rechecks it.
6. An issued record never changes, and nor does the treatment behind it.
7. Only a compliance officer sets a destination's rules, and a treatment keeps the rules that it began with.
8. No record rests on a kinder correction than that probe's next passed test gives.
9. No row that reads as a reading under a file's header is dropped without a word, wherever it is in the file. Either the file is refused, or every value in its named columns is among the readings, exactly and at its time, unless it's from before its probe's first placement.
10. A kept file never changes, and a preview or a refusal changes nothing. Its text is exactly what was sent, in its own unit.
11. Sending a kept file again never makes one of its values count twice.

## Other rules

These add to what SPEC.md and README.md say.

### Accounts

- The service is for one agency. Any inspector may see and carry on any treatment, since one spans many shifts. An officer may also do all that an inspector may.
- Closing an account takes a higher rank than it has. Officers who are added by `POST /people` share one rank, which is above an inspector's and below that of any account made from `OFFICER_NAME`. Starting with a used name changes nothing.
- A closed account's name isn't used again. A forgotten password takes a new account.
- Names that look alike, as with a Latin and a Cyrillic "o", are different accounts. A record shows only the name.
- An officer chooses a new person's first password, so could act as them until they change it.

### Destinations and lots

- Schedules don't depend on the fruit. If a buyer's do, enter a destination for each fruit.
- A destination's rules aren't refused for being impossible within the limits, as a schedule of 70 days is if a gap may only be one minute.
- A lot's name is free text, and several treatments may share one.

### Probes

- A probe is valid if it has passed an ice test, is in its position, hasn't reported an implausible value since it was placed, and hasn't failed a later ice test. A test doesn't expire with age.
- An ice test takes 2 to 10 readings, and all have to be within `max_probe_error` of zero. The lowest sets the correction, since that makes the fruit look warmest.
- Ice tests belong to one treatment, so a failure doesn't reach another. Each placement needs a new test.
- A value is implausible if it's below `lowest_plausible`, once corrected by the test that its probe was placed on. The probe is faulty from then on, until it's tested and placed again.
- Retesting a probe takes it out of the fruit, which breaks the stretch unless its position is filled at that same time. Placing a tested spare over a valid probe doesn't break it.
- A failed retest takes back all of that probe's credit, even a finished cold spell's, until the record is issued. It reaches back past a passed one, and a mistyped test can't be withdrawn.
- A whole placement is corrected by whichever makes the fruit look warmer: the test that it was placed on, or that probe's next test, if that passed. That holds even if the placement had ended. Later passed tests don't affect it, and no retest is required.
- Until the cold spell is complete, the guide's instruction begins by naming each probe that was found faulty in the fruit, and then each whose retest raised a correction, with both corrections. Either can take a stretch's credit from its start, which leaves no break to decide about.
- Tests and placements are entered in order of time, and have to be later than every reading that's already in. That goes for a swap even if the old probe gave no value.

### Readings

- Readings may arrive in any order. Values for a time that already has a reading, even in the same batch, are added to it for the probes that had none. Credit, breaks and faults are as if all had been sent together.
- A value that's sent again is ignored. One that differs from its probe's value for that time refuses the whole batch. Null says the same as leaving a probe out, so it never removes a value.
- A reading may only name probes that had been placed by its time. A value from one that had been taken out is kept, but ignored.
- That rule and the limits apply to the merged reading, which has the first sender's nulls, but not a later one's. Naming over 24 probes gets 400, as it would in one reading.

### Credit and the record

- A reading exactly at the limit counts. For a buyer who means strictly below, enter a limit that's 0.01 °C lower.
- Precooling is one reading with every probe at or below the destination's precooling temperature, with no holding time. It has to be repeated after each break.
- A missing value is a gap, so it only breaks the stretch if complete readings end up too far apart. The other probes' values in that reading can still break it.
- Credit runs from one complete reading to another. Silence since the last one earns nothing, and isn't a break until something later is entered.
- The record covers the first stretch that qualifies. It has no deadline, and warmth after that stretch neither undoes it nor shows on it.
- The latest break before that stretch needs a decision before the record is issued. After a restart, readings since the break still count.
- A value or a test that was refused doesn't hold up the record, even if it was warm or would have failed.

### Switching schedules

- Until the schedule in force is met, an open treatment may switch at any time to one that's both longer and warmer, or to one that it has had and that its readings now meet in full. Either is an ordinary decision, and rechecks all of the readings, including those from before a restart.
- At a break, the guide offers the restart first, then the longer, warmer schedules, and then any other switch that would finish the treatment. At any other stage, it offers just those that would finish. Each schedule is offered once, and each group is in the destination's order. The instruction ends with a sentence for each switch that would finish, saying that the fruit has already met that schedule.

### Reading a file

- A file's date order, offset and unit are never guessed, and one offset and one unit cover the whole file. A treatment may have files in both units, as well as batches.
- In either unit, a cell has at most two decimal places and is from −10,000 to 10,000. It's judged by its exact worth in °C, so with no correction, 26.59 °F is below a `lowest_plausible` of −3 °C, and 32.72 °F repeats 0.4 °C.
- A file's values are taken in the order of its lines, and one that an earlier line gave counts as repeated. A cell with no value is left out, and isn't a null.
- A value that's skipped still has to be a temperature, beside a good time. A probe that was never placed refuses the file, even if its column is empty.
- Unclear lines get `bad_file`, since a guess could lose a warm value. Below the header, that's a quote that never closes, a quoted cell with both a line break and the separator, a CR with no LF, and a row that's longer than the header, even if it has no value or its extra cells are empty.
- A line below the header that has every named heading is a header too, even if it has a good time. If a later header has one twice, the first counts.
- A reading above the header refuses the file even if it's from before its probe was placed, is longer than the header, or has a stray quote or a cell that runs over several lines. The refusal names the line on which it begins.
- An empty heading may be named. An empty cell is then a named heading, so a later line that has one and no good time is taken for a header.
- A file's name, and each heading that it's sent with, has at most 1,000 bytes.
- A file of over 50,000 lines gets `bad_file`. One that would take a treatment past its limit on readings gets `too_many`, which names no line.

### Keeping a file, and sending it again

- A file that saves nothing isn't kept, so it isn't refused for being the 101st.
- For `already_used`, a column is the same under another line's heading for it, and a faulty probe is in the fruit until it's replaced or retested. Any other refusal comes first, and the message names the oldest kept file that clashes.
- A column is read at other times if any of its values is, even one that was skipped. Settings that differ but give the same times, as "Z" and "+00:00" do, don't clash.
