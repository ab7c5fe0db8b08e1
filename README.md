# Denim Wash Floor Guide

A bath-by-bath guide for washing jeans, in Turkish and English. It scales water and doses to the load, counts what the wet cloth carries into the next bath, adds rinses as they're needed, and prints the batch record. It's a web page with no server, written in Stet, whose pages are experimental. It has been tried only in Chromium.

    stet run --watch                 # serves it at http://127.0.0.1:8080
    stet prove --thorough            # proves the rules
    stet test --thorough --scripts   # runs the tests, most of which need Chromium
    stet release                     # writes the site to site/dist

Serve site/dist at the top of a site, and send index.html for any address that isn't a file. Use HTTPS, or the page can't open offline, keep the screen awake, or retry a batch's failed save and hold other tabs back meanwhile.

## Using it

For a first look, press **Try a practice batch**, where each minute takes a second.

1. Enter your own **Machines** and **Recipes**. Those that come with the page are illustrations, and not a chemical supplier's advice. Each product needs a residue family, or "Not tracked". If a bath limits a family that no earlier bath's product leaves, the editor and the plan warn of it, and the record says "not tracked" in place of a figure. The recipe can still be run.
2. On the **Floor**, choose a machine, a recipe and the dry weight. The whole plan is shown before you start.
3. Follow the prompts: fill, dose, run, check the shade, drain. If the floor went differently, say so, and the rinses are worked out again. Several machines can run at once, and the page rings when one's time is up or its jeans have stood too long. It keeps the screen awake during each run and stand. After a reload it can't ring until it's touched, and says so. The chart scrolls sideways to the current bath when the guide opens and at each new bath, without moving the page.
4. Print the record, which has each bath, the residue, any deviations, and lines to sign. Every sheet begins with the batch's name, its lot and when it was loaded.

Everything is saved in this browser as you go, and nowhere else, so print the records that you need to keep.

### Setting an extension's minutes

An extension's prompt offers **Change the minutes** until its timer is started. A bath's first run can't be changed, and a batch that was started before this came isn't offered it.

- It takes a whole number from 1 to 30, and no more than the recipe's maximum has left after the other extensions and the minutes run late. Anything else is refused with the range, and nothing is recorded.
- The prompt, the timer, the alarm and the record all go by the new minutes, and so do what's left of the maximum and whether the run was stopped early or late.
- The last change counts, and Undo takes back one at a time. The next extension is prompted at the recipe's usual length, or what's left if that's less.
- A change isn't a deviation, and neither ends nor restarts a stand.

### When the floor doesn't go as prompted

The plan and the chart follow each of these at once, and expect the rest to go as prompted. The record's fresh water is that of the baths filled so far. A batch with any of them isn't "To recipe". A batch that was started before they came is offered none of them, and its rinses count however short they are.

- **I filled a different amount** takes whole liters of fresh water. With the held water, the bath has to reach the machine's lowest level and 3 L for each kilogram, and not pass its highest level. That bath's per-liter doses and its drain go by the real bath. Any amount but the prompted one is a deviation.
- **I added more** takes 1 to 30,000,000 g of one of the bath's products, as often as needed, from the bath's last dose until its drain. It counts toward the residue as that product's dose does, and changes no prompt in that bath, timer, allowance or stand. Each is a deviation, and has its own line on the record, with its time.
- **A rinse is too short to count** if its runs come to less than half its own minutes. That goes for any bath with no doses. It takes no residue away, and leaves the usual water in the cloth. It isn't repeated, but rinses are added as the limits require. "Stop early" warns of it, and the record marks it.
- **Rinse first** puts an "Extra rinse" before one of the recipe's own baths, with the settings of the recipe's added rinse. It can be chosen again afterward. It isn't counted among the added rinses, and is a deviation once it's filled.

## Limits

- **Water is in whole liters, and doses in whole grams,** which is coarse for a sample load. 2.1 kg of cloth is taken to hold 3 L, so a residue of 191 mg/kg shows as 390. After a spin, 10 kg can show 2,000 for 2,021, and so miss a rinse. A dose of 0.2 g is prompted as 1 g.
- **Rounding to a microgram errs toward a rinse.** Take 100 kg that holds 60%, a bath at 1:9 with 10 g/kg of enzyme, rinses at 1:10, and a limit of 40 mg/kg. One rinse leaves exactly 40. The page works out a microgram more, shows that as 41, and adds a second rinse.
- **Residue is plain dilution.** Chemicals are taken to mix evenly, and never to react, be used up or cling to the fiber. It's a calculation, and not a measurement.
- **There's one allowance for the whole batch,** even if two baths have shade checks.
- **A bath's stands have no limit together.** Each is judged alone, so two hours in the bleach can be "To recipe".
- **Drained jeans have no longest stand,** even if they haven't been rinsed.
- **A stand isn't timed while its first dose is undone,** though the product may be in the drum.
- **A drain that's undone and entered again takes the later time,** so it can record a long stand that never happened.
- **An abandoned batch's record counts an extension that was prompted but never started.**
- **A run that's abandoned has no stop,** so however late it was, it's no deviation and has no minutes run late.
- **Nothing warns if only some of a family's products are tracked.** Its residue then shows too low.
- **A batch isn't started if the browser can't save its number,** or can't read the other batches, since it could then write over one. The page says so.
- **A fill or a dose can't be corrected once the timer has started, and nothing can be added to a bath that's been drained.** An overdose that's noticed before the drain goes in with "I added more". After it, there's only "Rinse first" and the remarks.
- **There's no backup.** Nothing can be exported, so clearing the browser's data erases every recipe and record.
- **Two tabs can clash.** Another tab sees a batch only once it's on disk. If a save fails, the other tabs change nothing until it succeeds or its tab is closed, and closing that tab loses its unsaved steps. They take half a second to notice. In that time, or while a save is under way, two tabs could load one machine, and if both change one batch, the later save wins. A batch's number is reserved at once, so two tabs could share one only by starting within a few milliseconds. Reload every tab after an update, since an older page can't read a batch that began under newer rules, and drops what it doesn't know from any batch or recipe that it saves.
- **A copy of a recipe can mix two versions.** If another tab saves the original meanwhile, the copy takes its new settings but keeps the old baths, with no question.
- **A changed clock can lose or add time.** If it's set back while the page is closed or asleep, that much of the time away may not be counted. If it's set back during a stand, and that stand's drain is undone after a later step, the stand loses that much. The page can't tell sleep from a clock that's set forward, so every jump forward counts as time that passed, even one that only puts the clock right again. That ends a run early, and can make it late or a stand too long.
- **An alarm floats just below the top bar.** On a phone it covers the screen's heading, and several at once can cover the buttons under that.
- **An alarm uses the name that its machine had when it was loaded,** though the Floor shows a new one.
- **Served as above, the page opens in English** even in a Turkish browser, until "Türkçe" is pressed once.
- **On a short phone a prompt's buttons can need a scroll.** Even at 390 by 800, the bottom bar can hide a fill's second button, as it does at a rinse that two limits call for.
- **Chromium repeats a sheet's heading only if it fits in a quarter of the sheet.** That leaves room for a lot of over 1,000 characters.
- **A batch that can't be read** is reported under Records. It keeps its number, but its machine is shown as free.

## The rules

These are proved for any recipe, load and order of steps. The proofs are about the figures that the page works out. That the screens and the printed record show those figures, and that what's typed is read rightly, is only tested. The rules are those of a new batch, and an older batch keeps the ones that it began under.

**Residue**

- **A bath never begins while the calculated residue exceeds the recipe's limit for it.** A rinse is added just when a limit is exceeded. Each added rinse that counts removes at least a quarter of any substance that's over its limit, however it's filled.
- **The residue follows from the liters, grams and rinse times that were recorded.** Only a dose or "I added more" adds any, and only a drain removes any, in proportion to the water. A product that's "Not tracked" adds nothing.
- **A rinse is too short to count just if it ran for less than half its minutes.** It then takes no residue away. A bath with doses is never too short.
- **Rounding the residue never misses a rinse.** It's rounded up, by less than 3 micrograms in the whole load, so a residue that's right at its limit can bring a needless one. This doesn't cover rounding to whole liters and grams, which can miss a rinse (see "Limits").
- **A limit is found to be untracked just if no earlier bath's product leaves its family.** One such product is enough, even if another that leaves it is "Not tracked".

**Water and doses**

- **Water held in the cloth counts toward the next fill.** The held water and the fresh water that's asked for add up to the bath's volume. No fill is empty, or overflows the machine.
- **Amounts follow the load.** A bath's volume is the dry weight times the recipe's ratio, rounded up to a liter, or the machine's lowest level if that's more. A dose is its rate times the bath as it was filled, or times the dry weight, to the nearest gram and at least 1 g. The plan expects those same doses.
- **A load doesn't fit just when** it or its water is too much for the machine, or the recipe has no baths.

**Minutes**

- **The extensions that are prompted never total more than the recipe's maximum.** The drum itself can run for longer, since the page can't stop it.
- **Time run over in a bath with a shade check uses up the maximum too.** The whole seconds that such runs went over are added up for the batch, first runs included, and an early stop gives none back. Up to 60 in all are free. Past that, the sum's whole minutes are the minutes run late. In a practice batch, every run has a free real minute of its own.
- **In a real batch, an extension starts only if** it, the earlier extensions and those seconds come to at most the maximum and one minute.
- **A dark shade gets one extension while any minutes are left,** at the usual length, or what's left if that's less. No other shade gets one.
- **An extension's minutes can be changed just until it's started,** to 1 to 30, and to no more than the maximum has left for it. The prompt, the timer, the recorded run and the maximum then all go by the new minutes. No other extension, run or stand changes. A bath's first run always has the bath's own minutes.
- **A run is due just when its minutes have passed,** by the page's clock.
- **The page's clock loses no time that it saw pass.** From one reading to the next, it moves on by the time that the page waited or that the device's clock moved forward, whichever is more, to within a second. That holds however the clock was set before.
- **A stand is timed just while a recorded dose is in a drum that isn't running.** That's from a bath's first dose to its start, and from a stop to the next start or the drain. Abandoning ends it. There's no stand in a bath with no doses, after a drain, or while a first dose is undone.

**Steps**

- **No step is left out.** The recipe's baths come in order, and each is drained before the next begins. No drain is asked for until the bath's doses, runs and shade checks have been recorded. A short dose or an early stop is accepted, as a deviation.
- **The step that's asked for is always accepted.** Apart from Undo, the only others are abandoning, changing an extension's minutes, and the next three.
- **A different fill is accepted just if** the bath is then between the machine's levels, and has at least 3 L for each kilogram. A refusal gives just that range.
- **"I added more" is accepted just from a bath's last dose until its drain.** It adds its grams to that product's residue, and changes no run, shade check or stand.
- **"Rinse first" is accepted just at the fill of one of the recipe's own baths.** One choice gives one rinse, with the settings of the recipe's added rinse.
- **An older batch takes no kind of step that came after it began.** If it's from before a rinse could be too short, all its rinses count.
- **Undo takes back just the last step.** It never gives back minutes that were run, or reopens a batch that has ended.

**Records**

- **Each step records what the operator was told, or what he said he did.** A later step never alters it, except that a change replaces its extension's minutes. Only Undo can reopen a drained bath.
- **A record is "To recipe" just when its wash finished with no deviation.** Each fill and dose was as prompted, with nothing more added and no extra rinse. No run was stopped early or more than a real minute over, so no rinse was too short. No one stand was longer than the recipe allows, and each bath's last shade check matched. Adding the time that an undone dose had already stood is only tested.
- **A record is "Off shade" just when** its wash finished, and its very last shade check wasn't a match.
- **A batch's saved steps give the same batch back.** Storing them in the browser is only tested.
- **A batch isn't started in a busy machine, or under another batch's number,** going by the batches that its tab has read.
- **The bath editor keeps just the figures, doses and limits that were entered,** and keeps no bath while a product's "Leaves" is blank. Opening a bath changes no figure or dose, and never loosens a limit. Its names, and that a complete bath is accepted, are only tested.

### Where the proofs stop

- **At the buttons.** Nothing proves that a button sends the step or the amount that it shows.
- **At one tab, and at the page's clock.** See "Limits" for two tabs and a changed clock. The rule on starting a batch also rests on Stet's model of a page, which is experimental.
- **At one version.** That a later version of the page reads a saved batch the same way is only tested.
- **At 9 million tonnes** of one substance in the drum. A dose that passes that would overflow, and the proofs say nothing of it. That's why `stet prove` lists `stepped` as assumed to return.

### What's only tested

- That the prompts, the plan, the chart and the record show those figures, and that the editors' fields reach the recipe and the machine.
- That runs and stands go by that clock, through a reload and in another tab, and that it doesn't drift over many readings.
- That pressing Undo, however often and by whichever key, never takes a step forward. It's proved only that an undo itself takes back one step.
- That a double tap removes one product or one bath, on five sizes of screen.
- That an editor asks before it loses typing or replaces another tab's change.
- That every printed sheet names its batch, and that nothing is covered or cut off on paper. test/printed_sheets.py reads back the PDFs that Chromium makes.
- The countdown and the alarm, which steps can be undone, what each deviation says, and the outcomes other than "To recipe" and "Off shade".
- That the page rings when a run or a stand is due and not before, goes on until it's answered, and keeps the screen awake. test/alarm.py checks the tones that it starts and the wake locks that it asks for, with no real speaker or screen.
- That a plan comes to an end, and expects each rinse to run in full. The residue is also compared with a separate model of dilution, on generated recipes, and on generated mixes of different fills, further amounts, short runs, extra rinses and Undo. Another model follows the extensions, on generated mixes of changed minutes, Undo, and early and late stops.
- That an alarm covers none of the top bar's links, and that the chart's figures keep to their columns and it says when there's more to scroll to.
- That the chart follows the current bath, and that the buttons at a Light bleach wash's extension, and at its Neutralize fill, are in view on a screen of 390 by 800.
- Saving as JSON, reserving a number, a save or a read that fails, and two tabs acting on one batch or machine. Every page test also checks that no machine has two batches.
- That twelve batches and a set of recipes, just as earlier releases saved them, still give the same records and plan. They're in site/src/state/golden.

Two things are checked as the page runs: that a number which is typed or loaded is in its range, and that each step of a saved batch is in turn.

No test covers opening offline. No native speaker has checked the Turkish.

## Where the brief was silent

- **Residue** is in milligrams of product, as dosed, for each kilogram of dry cloth, in six families.
- **The water that cloth holds** is a setting of each machine, with one figure for a drain and one for a spin.
- **The last extension is cut to what's left,** and one that's stopped early counts in full. If the shade is still dark after that, or is too light, the wash goes on. The shade check and the record show all the minutes run late, even if they're more than was left.
- **A change to the minutes that are already prompted** is a step like any other, which Undo takes back. A usual extension of over 30 minutes is prompted in full, but can be changed only to 30 or less.
- **The chart stays where it's been scrolled to** until the bath changes, or the screen or the chart's columns change size. A record's chart starts at the first bath.
- **Minutes run late aren't a deviation in themselves.** A run is one only if it's over a minute late by itself, so a record can say "4 min run late" and be "To recipe".
- **A practice run is late after a real minute,** and then by the minutes that its timer shows. So 61 seconds late uses up 61 minutes.
- **A recipe's longest stand** is 1 to 240 minutes, and 10 unless it's changed. Standing uses no extension minutes.
- **A deviation** is an extra rinse, a different fill or dose, a further amount of a product, a run that was stopped early or late, a stand that was too long, or a bath whose last shade check wasn't a match.
- **A rinse's runs** include its extensions, if it has a shade check. In practice they go by its timer. One that's too short has no deviation besides its early stop.
- **"I added more"** asks which product, if the bath has several, and chooses none for him. It's also there for a product that isn't tracked.
- **A batch keeps the rules that it began under.** One from before stands were timed has no stands, loses no minutes for a late run, and is "Off shade" if any bath ended so. A later one from before the free minute was shared has one for every run.
- **Undo** goes back as far as the last start or stop of the timer. Two presses within half a second count as one. It keeps the focus, even when there's no more to undo, and no prompt's button takes the focus from it. Undoing a bath's first dose pauses its stand, which carries on when the dose is entered again. That holds even if a rinse is put before the bath meanwhile. Undoing a drain resumes the stand as if it had never ended, and more can be added to that bath again. A further amount that was entered during a run can be undone until the run is stopped.
- **A batch keeps its own copy** of its recipe and machine. If two tabs edit the same recipe or machine, the second to save is asked before it replaces the first's change.
- **If the device's clock is set back during a run or a stand,** steps keep to the old time until nothing is being timed. A second or less is taken for a clock that lags, and catching that up adds no time.

## The code

In site/src, rules/ has the types and plain functions, and wash.stet there is the place to start. state/ has what's saved, screens/ has a file for each screen, and parts/ has the views that they're made of. Each file has its own English words, and site/catalogs/tr.json has the Turkish.

A batch is saved as its steps, which are taken again when it's loaded. So a change to the arithmetic would change old records too, and needs a new `Edition` in wash.stet, under which only new batches begin. `stet check` stops at any change to that code or to its types' claims. Answer it with `Batch:same` only if no result changes, and never edit the files in golden/.

The page uses Stet's look, icons, dialogs, data_table and sortable. It leaves out extra/undo, since Undo here drops the journal's last step and has to outlast a reload, and toasts, since an alarm has to stay until it's answered.
