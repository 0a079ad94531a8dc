# Notes

## Open questions

None.

## Rules that must always hold

1. No record is issued unless the fruit stayed cold for the schedule's whole time, in one unbroken stretch after precooling.
2. A minute earns credit only while every required probe is valid and, once corrected for its error, within the limit. Part of a minute earns nothing.
3. A gap longer than the destination allows breaks the stretch.
4. Fruit that has met a schedule that its treatment has had is never made to repeat it.
5. A submitted value is never changed or removed. Switching schedules only rechecks it.
6. An issued record never changes, and nor does the treatment behind it.
7. Only a compliance officer sets a destination's rules, and a treatment keeps the rules that it began with.
8. No record rests on a kinder correction than that probe's next passed test gives.
9. Every value in an accepted file's named columns is among the readings, as written and at its time, unless it's from before its probe's first placement. One in °F is there as exactly (F − 32) × 5 / 9 °C.
10. A kept file never changes, and a preview or a refusal changes nothing. Its text is exactly what was sent, in its own unit.
11. Batches and files in °C earn just the credit that they did before files could be in °F.
12. A row that reads as a reading under the file's header is never dropped without a word.
13. Sending a kept file again never makes one of its values count twice.
14. If an allowed switch would finish an unfinished treatment, the guide offers it.

## Other rules

- The service is for one agency. Any inspector may see and carry on any treatment, since one spans many shifts. An officer may also do all that an inspector may.
- An account that's made by starting with a new `OFFICER_NAME` outranks every earlier one, and every officer who's added by `POST /people`. Closing an account takes a higher rank than it has. Starting with a used name changes nothing.
- Accounts that an older build made from different values of `OFFICER_NAME` keep their equal rank, so neither can close the other. A start with a new name makes one that can close both.
- A closed account's name isn't used again. A forgotten password takes a new account.
- Names that look alike, as with a Latin and a Cyrillic "o", are different accounts. A record shows only the name.
- An officer chooses a new person's first password, so could act as them until they change it.
- Schedules don't depend on the fruit. If a buyer's do, enter a destination for each fruit.
- A destination's rules aren't refused for being impossible within the limits, as a schedule of 70 days is if a gap may only be one minute.
- A probe is valid if it has passed an ice test, is in its position, hasn't reported an implausibly cold temperature since it was placed, and hasn't failed a later ice test. A test doesn't expire with age.
- An ice test takes 2 to 10 readings, and all have to be within `max_probe_error` of zero. The lowest sets the correction, since that makes the fruit look warmest.
- Ice tests belong to one treatment, so a failure doesn't reach another. Each placement needs a new test.
- Retesting a probe takes it out of the fruit, which breaks the stretch unless its position is filled at that same time. Placing a tested spare over a valid probe doesn't break it.
- A failed retest takes back all of that probe's credit, even a finished cold spell's, until the record is issued. It reaches back past a passed one, and a mistyped test can't be withdrawn.
- A whole stay is corrected by whichever makes the fruit look warmer: the test that it was placed on, or that probe's next test, if that passed. That holds even if the stay had ended. Later passed tests don't affect it, and no retest is required.
- A treatment that was closed before retests could raise a correction keeps its credit, its corrections and any record.
- A value below `lowest_plausible`, once corrected by the test that its probe was placed on, makes that probe faulty from then on, until it's tested and placed again.
- Until the cold spell is complete, the guide's instruction begins by naming each probe that was found faulty in the fruit, and then each whose retest raised a correction, with both corrections. Either can take a stretch's credit from its start, which leaves no break to decide about.
- Tests and placements are entered in order of time, and have to be later than every reading that's already in. That goes for a swap even if the old probe gave no value.
- Tests, placements and readings may be dated in the past, but not in the future. The service saves who sent each and when, and takes its time as true.
- Readings may arrive in any order. Values for a time that already has a reading, even in the same batch, are added to it for the probes that had none. Credit, breaks and faults are as if all had been sent together.
- A value that's sent again is ignored. One that differs from its probe's value for that time refuses the whole batch. Null says the same as leaving a probe out, so it never removes a value.
- The limits, and the rule on which probes a reading may name, apply to the merged reading. That has the first sender's nulls, but not a later one's. Naming over 24 probes gets 400, as it would in one reading.
- A reading may only name probes that had been placed by its time. A value from one that had been taken out is kept, but ignored.
- A file's date order, offset and unit are never guessed, and one offset and one unit cover the whole file. A treatment may have files in both units, as well as batches.
- A cell in °F is written as one in °C is, with at most two decimal places and from −10,000 to 10,000.
- A value in °F is judged by its exact worth in °C. So with no correction, 34 °F is above a limit of 1.11 °C, and 26.59 °F is below a `lowest_plausible` of −3 °C.
- A value in °F that falls between two hundredths of a °C is kept exactly, and replies round it up, so the fruit never looks colder than it was. 34 °F is shown as 1.12.
- Two values are the same only if they're exactly equal, whatever their units. So 32.72 °F repeats 0.4 °C, but 34 °F differs from both 1.11 and 1.12 °C.
- A file that was kept before there were units is in °C, and is still shown with no `unit`, in a record too.
- A file's values are treated as one batch of them would be, in the order of its lines. A cell with no value is left out, and isn't a null. A value that an earlier line gave counts as repeated.
- A file's value is skipped only if it's from before its probe's first placement. It still has to be a temperature, beside a good time. A probe that was never placed refuses the file, even if its column is empty.
- A file's row that's longer than the header is refused even if it has no value, or its extra cells are empty.
- A file's unclear lines get `bad_file`, since a guess could lose a warm value. Below the header, that's a quote that never closes, a quoted cell with both a line break and the separator, and a CR with no LF.
- A line below the header that has every named heading is a header too, even if it has a good time. If a later header has one twice, the first counts.
- A reading above the header refuses the file even if it's from before its probe was placed, is longer than the header, or has a stray quote or a cell that runs over several lines. The refusal names the line on which it begins.
- An empty heading may be named. An empty cell is then a named heading, so a later line that has one and no good time is taken for a header.
- A file's name, and each heading that it's sent with, has at most 1,000 bytes.
- A file of over 50,000 lines gets `bad_file`. One that would take a treatment past its limit on readings gets `too_many`, which names no line.
- For `already_used`, a column is the same under another line's heading for it, and a faulty probe is in the fruit until it's replaced or retested. Any other refusal comes first, and the message names the oldest kept file that clashes.
- A column is read at other times if any of its values is, even one that was skipped. Settings that differ but give the same times, as "Z" and "+00:00" do, don't clash.
- A file is kept only if it saved a value, so one that saves nothing isn't refused for being the 101st. A record that was issued before files were kept has no `files`.
- A value or a test that was refused doesn't hold up the record, even if it was warm or would have failed.
- A reading exactly at the limit counts. For a buyer who means strictly below, enter a limit that's 0.01 °C lower.
- Precooling is one reading with every probe at or below the destination's precooling temperature, with no holding time. It has to be repeated after each break.
- A missing value is a gap, so it only breaks the stretch if complete readings end up too far apart. The other probes' values in that reading can still break it.
- Credit runs from one complete reading to another. Silence since the last one earns nothing, and isn't a break until something later is entered.
- The record covers the first stretch that qualifies. It has no deadline, and warmth after that stretch neither undoes it nor shows on it.
- The latest break before that stretch needs a decision before the record is issued. After a restart, readings since the break still count.
- An unfinished treatment may switch at any time to a schedule that's both longer and warmer. All of its readings are rechecked, including those from before a restart.
- While the schedule in force isn't met, an open treatment may also switch to any that it has had, if its readings now meet that one in full. That's an ordinary decision, and leaves only the record to issue. Nothing switches by itself.
- At any stage, the guide offers each allowed switch whose schedule the readings meet in full, whether it's onward or back. It offers each once, after any other offers and in the destination's order. Its instruction ends with a sentence for each, saying that the fruit has already met that schedule.
- A lot's name is free text, and several treatments may share one.
