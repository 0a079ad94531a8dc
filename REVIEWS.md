# Reviews

## 2027-01-08, independent review

I read the spec, the code and the claims, and then drove the built server over HTTP. I tried odd names, times, temperatures and cursors, repeats with and without an idempotency key, kills and restarts, and each gap that README.md or NOTES.md names. The largest treatment (100,000 readings of 24 probes, 100 tests and 1,000 decisions) worked, also with twelve callers at once, though a step takes about 1 s. Data saved by the build before saved/0002 reads back the same. I found no way to get a record that the saved readings don't bear out.

In the cases below, the destination has probes a and b, gaps of up to 2 hours, and the schedules `cold` (1.11 °C, 14 days) and `mild` (1.67 °C, 16 days).

### Bugs

All three have since been fixed.

1. **An account that's named by an email address can't be closed.** Add the officer `omar@sag.gob.cl`, and send `DELETE /people/omar@sag.gob.cl` as the first officer. README.md says that this closes the account. The reply was 404, as if there were no such person, and Omar could still log in and set a destination's rules. An inspector named that way kept their access too.
2. **A logger's history is refused when it's sent again with a missing value written the other way.** Send `{"a": 0.2}` for hour 100, and then hours 0 to 336 with `{"a": 0.2, "b": null}` for that hour. README.md says that a probe with no value is null or left out, and NOTES.md that a repeat which says the same is ignored. The reply was 409 `differs`, and none of the batch's 236 new readings was saved. The opposite order fails too.
3. **A faulty probe can take days of credit away without the guide saying why.** Swap probe a for c at hour 201, finish the cold spell, and then fail a in ice water. The guide should say that a failed, as it does when a failed probe leaves too few spares. It went from "The cold spell is complete" to "Keep every probe at or below 1.11 °C for another 8 d 5 h 0 min", with no break and no reason. It's as silent if a spare is ready, if another probe is tested next, or if a late implausible value from before the stretch wipes it out.

### For the owner to decide

Each of these followed NOTES.md or README.md, and I saw each happen. The owner has since had four changed: drift, a second logger's values, switching back and the first officer. The rest are now rules in NOTES.md.

- **A passed retest can show drift that the record ignores.** Probe a read +0.3 °C in ice before, and -0.3 °C after. Its 1.41 °C readings were certified as 1.11 °C, though by the second test they were 1.71 °C. The alternative is to use the test that makes the fruit look warmest.
- **A warm value can be refused while the record is still issued.** After `{"a": 0.2}` for an hour, `{"b": 6}` for the same hour gets `differs`, as it would from a second logger. The same goes for a late warm reading past the 100,000th, and a failed retest past the 100th test. The sender sees the refusal, but whoever issues the record doesn't. The alternative is to merge values, and to hold the record after such a refusal.
- **A probe that fails in one treatment still counts in another,** and a test never expires. The alternative is one register of probes for the agency.
- **The first officer's account can never be closed.** Starting with a new `OFFICER_NAME` adds a second of equal rank, and neither can close the other. The alternative is a setting that closes it.
- **A late reading doesn't undo a switch.** After a gap, the inspector switched to `mild`. The missing readings then showed 14 unbroken days under `cold`, but when the fruit warmed on day 15 it had to start again. The alternative is to allow a record under any schedule that the treatment has had.
- **A failed retest wipes out a cold spell that lay between two passed tests,** and can't be withdrawn if it was a typing slip. The alternative is to take back only the time since the last pass.
- **A swap can't be entered once a later reading is in.** If a logger goes on sending the other probes' values, the new probe's values for that time can never be added, and the stretch breaks. This stops a warm reading from being explained away. The alternative is to allow it where the old probe gave no value.
- **A record says nothing of what came after the cold spell.** One was issued after 23 more days at 25 °C. The alternative is to set a deadline, or to note it on the record.
- **Rules that can't be met are accepted,** such as 70 days with one-minute gaps. The alternative is to refuse them, which would rule out a schedule only where no record is possible.
- **Names that look alike are different accounts,** such as `olga` and one with a Cyrillic о, and a record shows only the name. Only an officer can add one. The alternative is to limit names to one script.

## 2027-01-08, second review, after files and °F

I read the code and the claims, and drove the built server over HTTP, mostly with loggers' files. I tried odd cells, quotes, headers, times and settings, joined files, files cut short, strangers, closed accounts, repeats, previews and 24 senders at once. In 300 random treatments with shuffled files in both units, and values at the edge of each limit, the credit and `warmest` matched a model in exact fractions. The largest file left nothing behind when the server was killed during it. A treatment of 99,998 readings from the build before °F gave the same guide, files and first page of readings, and went on to its record. Nothing panicked.

In the cases below, the destination and the probes are those of TICKET.md. Files are sent with `time_column` "Time", `probes` `{"a": "Front", "b": "Back"}`, "ymd" and "+00:00".

### Bugs

The first has since been fixed. In the second, the rows above are no longer dropped, and the owner has ruled that such a header may be refused.

1. **A later header that moves the probes' columns is ignored if it lacks one named heading, and warm fruit gets a record.** Send two downloads that were joined, with a row for each hour from 0 to 336:

       Time,Front,Back,Air
       2026-01-01 00:00,0.2,0.2,-1
       … and so on through hour 99
       Hora,Air,Front,Back
       2026-01-05 04:00,-1,0.2,6
       … and so on through hour 336

   It should get 400 `bad_file` for line 102, since NOTES.md refuses "a later header whose named headings have moved". It does with `Time` in place of `Hora`. The reply was 200, with 674 saved and none skipped. From hour 100, the air's −1 was saved as a's and a's 0.2 as b's, and none of b's 237 values of 6 °C was saved, against rule 9. The record was issued, with 20,160 minutes and a `warmest` of 0.2. So it was if the second part is headed `Time,Air,Front`, as when b is unplugged, though b then gave no value for ten days. A heading with a digit, such as "USDA 1", only gets the file refused if it lands in a probe's column.
2. **A header isn't found if a quoted heading in it has a line break,** even in a column that isn't named. A spreadsheet writes a two-line heading that way. Send:

       Time,Front,Back,"Air
       (C)"
       2026-01-01 00:00,0.2,0.2,-1

   It should save 2 values. README.md says that the header is the first line with all the named headings, and that other columns are ignored. The reply was 400 `bad_file`, "no line has every named heading". The same heading is accepted as the first column. If a plain `Time,Front,Back,Air` comes further down, the file is accepted, and the rows above that are dropped without a word. With 6 °C at hour 100:30 above it, and 0.2 for hours 0 to 336 below, the record was issued with a `warmest` of 0.2.

### For the owner to decide

Each of these followed a ticket, NOTES.md or README.md, and I saw each happen. The owner has since had the first two changed.

- **Sending a file again with another offset earns credit twice.** A file with a row every two hours covered 13 d 22 h. Sent with "+00:00" and then "-03:00", as someone might to mend a slip, it got a record for 14 d 1 h, which lists the same `sha256` twice. The alternative is to refuse a kept text with another offset or date order.
- **One column can stand for two probes.** Naming a heading twice gets 400, but sending the file once with `{"a": "Front"}` and once with `{"b": "Front"}` doesn't. The record was issued, though Back read 6 °C throughout. The alternative is to refuse that where both probes were in the fruit at once, which still allows a swap.
- **A row that comes apart wrongly is taken to have no value.** Under `Time,Door,Front,Back,Note`, the row `2026-01-05 04:00,",6,6,"` has two ditto marks, which make one cell of the values between them. It was ignored, and the record issued. So was a row with the wrong separator, and one that was quoted whole. The reply doesn't count such rows. The alternative is to refuse a short row whose cells hold the separator between digits, or to list the lines that were ignored.
- **`HI` is no value, like `---`.** If a logger writes that when it's above its range, the hour is a gap and not a warm spell, and the record is issued. The alternative is to have the sender name what means no value.
- **A file that's cut short can turn a warm value into a cold one.** A last cell of 12.5 that was cut to 1 completed the cold spell. The whole file then got `differs`, and the record was issued. The alternative is to refuse or skip a last line that has no line ending.
- **A limit of exactly 34 °F can't be entered.** At 1.11 °C, fourteen days at 34 °F earn nothing. At 1.12 °C, fourteen days at 34.01 °F get a record. The alternative is to let an officer enter a schedule in °F.
- **A forgotten `unit` is still for good.** 33 °F was saved as 33 °C, and the same file with `unit` "F" then got `differs`. `?preview=true&unit=F` in the URL is ignored, so that saves it too. The alternative is to require `unit`, or to let an officer withdraw a file.
- **The largest files hold up everyone's writes.** Behind six at once, four of them previews, an officer's write waited 6.5 s. The server reached 1.6 GB in that run, where README.md gives 1.2 GB for one file. The alternative is a smaller limit.

## 2027-01-08, third review: accounts, lists, storage and the guide

The code hasn't changed since the second review, so its two bugs are still open. I drove the built server over HTTP, mostly where that review hadn't been. These held:

- **Accounts and callers:** odd names, wrong passwords, a new password ending the old sessions, an account closed during its upload, and a record racing with an abandonment. An idempotency key was reused by another person, for another body, after a preview and by eight callers at once.
- **Input and lists:** misspelled and doubled JSON fields, odd numbers, quoted cells between tabs, and paging through each list. The list of treatments kept its order across kills, and while it changed.
- **The guide:** after each of 400 random histories, most of which ended before precooling, doing just what it said led to a record. Each offer that was taken gave its credit and its next stage.
- **Size:** files of up to 4 MB of commas, quotes, spaces or headers took under a second. A treatment with 100 placements and 100,000 readings of 24 probes, all from files, got its record. Nothing panicked.
- **Storage:** a second server on the same folder is refused, and a linked folder works. With each data file in turn cut short, removed or changed, the server either refused to start or gave the same record, apart from the last case below.

In the cases below, the destination, the probes and the files' settings are those of the second review.

### Bugs

The first has since been fixed. The second is still open.

1. **A header is passed over if its line has a CR with no LF, and the warm rows under it are dropped.** Send two downloads that were joined. The first ends its lines with CR CR LF, as Python's `csv` can on Windows, and the second with LF:

       Time,Front,Back\r\r\n
       2026-01-05 04:30,6,6\r\r\n
       Time,Front,Back\n
       2026-01-01 00:00,0.2,0.2\n
       … and so on for each hour through 336

   It should get 400 `bad_file`, or else save the 6 °C. README.md says that the header is the first line with all the named headings, and NOTES.md refuses a CR with no LF below that. The reply was 200, with 674 saved and none skipped, against rule 9. The record was issued, with 20,160 minutes and a `warmest` of 0.2. So it was if the first part is `Time,Front,Back\r2026-01-05 04:30,6,6\r\n`, though that part gets `bad_file` alone or in second place. The harm is that of the second review's bug 2, but no quote is involved.
2. **An ordinary restart warns that the officer's account doesn't work.** This is minor. Start the server with README.md's command, stop it, and start it the same way. It should give no warning, since nothing is wrong. It logged "WARNING: no working admin has the admin's name. A member has it or once had it, so it isn't added again. To add an admin, give a new name". Yet olga could still log in, set rules and close an officer's account. An operator who does as it says makes an account that outranks hers, and gets the same warning about that one at the next start.

### For the owner to decide

I saw each of these happen. None broke a rule in NOTES.md or README.md. The owner has since had two changed: rows above the header, and a switch that would finish the treatment.

- **A closed officer can keep a way in that nobody can see.** Omar added the officer `x7`, and was then closed. `x7` could still set a destination's rules. No route lists the accounts or says who added them, and the log didn't have the name. The alternative is a list of people, with who added each.
- **One logger's file can certify several lots.** The same file earned records for MSCU-1 and MSCU-2, with the same `sha256`. That's right if they shared a hold, but not if the wrong file was picked. The alternative is to say in the reply and the preview that another treatment has kept it.
- **A lot can be treated again without its warm reading.** One treatment of a lot was at `decide`, after 6 °C at hour 100. A second, with the same lot, probes and hours but not that reading, got a record that doesn't mention the first. The alternative is to list a lot's other treatments on its record.
- **Rows above the header are dropped even if they're plainly readings.** With `Time,Front` and 6 °C at hour 100:30 above a whole download, as when b was plugged in later, none was skipped and the record was issued. So it was with `Hora,Front,Back`. The alternative is to refuse a file that has a dated row above its header, which would also stop the harm of bug 1.
- **Decimal commas with no quotes can be read as two values.** Under `Time,Front,Back,Alarm,Note`, rows such as `2026-01-01 00:00,0,1,6,5` mean 0.1 and 6.5 °C. They were saved as 0 and 1, and got a record. This needs rows that leave out their last, empty cells. The alternative is to show a few rows' values in the preview.
- **Two loggers whose clocks are seconds apart earn nothing, and the guide doesn't say why.** With a on the hour and b seven seconds later, both at 0.2 °C for 16 days, no reading was complete. The guide said "Precool the fruit". The alternative is to say which positions lack values, or to pair values that are close in time.
- **The guide can ask for precooling when a switch would finish the treatment.** After a restart, the fruit stayed at 1.3 °C for 16 days. The guide said "Precool the fruit" and had no offers, but a switch to `mild` (1.67 °C, 16 days) went straight to `issue_record`. The alternative is to offer any allowed schedule that's been met, and not just those that the treatment has had.
- **Leaving `at` out of one ice test shuts out the past.** The test is dated now and can't be withdrawn, so a swap at hour 100 then got `out_of_order`. The alternative is to require `at`, or to order only each probe's and each position's own steps.
- **After a kill, data that has lost its end is taken as whole.** I killed the server and cut the last 20 bytes of data from its journal, as an unfinished copy might. It started, with a line in the log about what it removed. The last write, a confirmed 6 °C, was gone, and the record was issued. After a clean stop, a cut journal is refused. This is the store's documented way, but README.md says to take a backup and not how. The alternative is to point there to `stet deploy backup`.
