# Denim Wash Floor Guide

A bath-by-bath guide for washing jeans, in Turkish and English. It scales water and doses to the load, counts what the wet cloth carries into the next bath, adds rinses as they're needed, and prints the batch record. It's a web page with no server, written in Stet, whose pages are experimental. It has been tried only in Chromium.

    stet run --watch                 # serves it at http://127.0.0.1:8080
    stet prove --thorough            # proves the rules
    stet test --thorough --scripts   # runs the tests, most of which need Chromium
    stet release                     # writes the site to site/dist

Serve site/dist at the top of a site, and send index.html for any address that isn't a file. Use HTTPS, or the page can't open offline, keep the screen awake, or retry a batch's failed save and hold other tabs back meanwhile.

## Questions for the owner

The brief allows each of these, and each could spoil a wash. Settle them before a real one.

1. **Should a new product have to be given a residue family?** It starts as "Not tracked". If an enzyme is left so, its limit brings no rinse, and the record prints a residue of 0. The editor could ask for a choice, or warn of a limit that no product counts toward.
2. **Should time that the jeans stand in a bath count?** Only the runs are timed. An hour in the bleach between a stop and the drain brings no alarm, and the record says "To recipe". It could be a deviation, given a limit.
3. **Are whole liters and grams enough for sample loads?** 2.1 kg of cloth is taken to hold 3 L, so a residue of 191 mg/kg shows as 390. After a spin, 10 kg can show 2,000 for 2,021, and so miss a rinse. A dose of 0.2 g is prompted as 1 g. Finer units need a new saved version.
4. **Is a needless rinse acceptable when the residue is exactly at its limit?** See "Rounding to a microgram" below. Exact fractions need a new saved version too.
5. **Should a run that's stopped late use up the extensions?** It's a deviation, but a dark shade is still offered the whole allowance.
6. **Should a dose be correctable once the timer has started?** It isn't, so an overdose that's noticed late brings no extra rinse, and can only go in the remarks.
7. **Do you need a backup?** Nothing can be exported, so clearing the browser's data erases every recipe and record.

## Using it

For a first look, press **Try a practice batch**, where each minute takes a second.

1. Enter your own **Machines** and **Recipes**. Those that come with the page are illustrations, and not a chemical supplier's advice.
2. On the **Floor**, choose a machine, a recipe and the dry weight. The whole plan is shown before you start.
3. Follow the prompts: fill, dose, run, check the shade, drain. If a different amount went in, say so, and the rinses are worked out again. Several machines can run at once, and the page rings when one's time is up. After a reload it can't ring until it's touched, and says so.
4. Print the record, which has each bath, the residue, any deviations, and lines to sign.

Everything is saved in this browser as you go, and nowhere else, so print the records that you need to keep.

## The rules

These are proved in site/src/rules, for any recipe, load and order of steps, within the limits under "Where the proofs stop".

- **A bath never begins while the calculated residue exceeds the recipe's limit for it.** A rinse is added just when the calculated residue exceeds a limit. Each one removes at least a quarter of a substance that's over its limit, and none of the recipe's baths is skipped. Only a dose adds residue, and only a drain removes any, in proportion to the water.
- **Each drain rounds the residue up, to a microgram.** After any number of drains it's never below the exact figure, and is less than 3 micrograms above it in the whole load. So this rounding never misses a rinse, but it can add a needless one if the exact figure is at a limit, or within 3 micrograms of it. The exact figure takes the page's whole liters as given, and their rounding isn't covered.
- **Water held in the cloth counts toward the next fill.** Held and fresh water add up to just the bath's volume. No fill is empty or negative, or overflows the machine.
- **Extensions together never exceed the recipe's maximum minutes.** A dark shade gets one extension, or what's left if that's less, and no other shade gets any. All the timers together never come to more than the baths' own minutes and those extensions.
- **Amounts follow the load.** A bath's water is the recipe's ratio, rounded up to a liter, or the machine's lowest level if that's more. A dose is its rate times the whole bath or the dry weight, to the nearest gram, and at least 1 g. A load doesn't fit just when it or its water is too much for the machine, or the recipe has no baths.
- **No step is left out.** Before a drain is asked for, each of the bath's doses has been recorded, and its timers have been set for just its minutes and its extensions, and stopped. If it has shade checks, there's been one for each run. No bath begins before the last is drained. The step that's asked for is accepted, and so is abandoning, but nothing else is.
- **The record has what the operator was told.** A fill records the bath and the liters that its prompt was given. Each other step records its grams, minutes or shade, and none alters an earlier step.
- **Undo never gives back minutes that were run,** or reopens a batch that has ended. It drops the journal's last step, and a batch is always just what its journal leads to. So replaying its saved steps gives the same batch.
- **A record is "To recipe"** just when its wash finished with each dose as prompted, each run on time, and each bath's last shade check a match.
- **A batch isn't started in a busy machine, or under another batch's number,** of the batches that its tab knows of.
- **A bath that's kept has just the limits, figures and doses that were typed,** each dose with its unit and its residue family. Opening one changes no figure or dose, and never loosens a limit. Its names, and that a complete bath is accepted, are only tested.
- **A run is due** just when the time that it's given is its minutes or more after its start.
- **The dose that a plan expects next** is the one that's worked out for that product and bath.

### Where the proofs stop

- **At the values.** No claim says what a screen draws, which values a button passes, or what the browser stores.
- **At an overflow.** A step can't panic, unless a dose takes one substance in the drum past 9 million tonnes. The claims say nothing of such a step. `stet prove` lists `stepped` as assumed to return for that reason, though it only repeats steps that a batch has already taken. It also lists Stet's model of a page, which the two claims on `batches.start` rest on.
- **At one tab.** Another tab sees a batch only once it's on disk. If a save fails, the other tabs change nothing until it succeeds or its tab is closed, and closing that tab loses its unsaved steps. They take half a second to notice. In that time, or while a save is under way, two tabs could load one machine, and if both change one batch, the later save wins. A batch's number is reserved at once, so two tabs could share one only by starting within a few milliseconds.
- **At one version.** A batch is proved to replay the same on the same code. That later code still reads it is only tested.
- **At the machine,** which the page doesn't control. It can't stop a drum that's left running, but it rings, and the record shows the real time. A short dose or an early stop is accepted, and is shown as a deviation.

### What's only tested

- That the prompts, the plan, the chart and the record show those figures, and that the editors' fields reach the recipe and the machine.
- That a run keeps its time if the device's clock is set back. If that's done while the page is closed or asleep, that much of the time away may not be counted. A clock that's set forward ends a run early.
- That an editor asks before it loses typing or replaces another tab's change, and that nothing is cut off on paper.
- The countdown and the alarm, which steps can be undone, what each deviation says, and the outcomes other than "To recipe".
- That a plan comes to an end. The residue is also compared with a separate model of dilution, on generated recipes.
- Saving as JSON, reserving a number, a save or a read that fails, and two tabs acting on one batch or machine. Every page test also checks that no machine has two batches.
- That three batches and a set of recipes, just as the first release saved them, still give the same records and plan. They're in site/src/state/golden.

Two things are checked as the page runs: that a number which is typed or loaded is in its range, and that each step of a saved batch is in turn. A batch that fails is reported under Records as unreadable. It keeps its number, but its machine is shown as free.

No test covers the chime, keeping the screen awake, or opening offline. No native speaker has checked the Turkish.

## Where the brief was silent

- **Residue** is in milligrams of product, as dosed, for each kilogram of dry cloth, in six families. Chemicals are taken to mix evenly, and never to react, be used up or cling to the fiber. It's a calculation, and not a measurement.
- **Rounding to a microgram errs toward a rinse.** Take 100 kg that holds 60%, a bath at 1:9 with 10 g/kg of enzyme, rinses at 1:10, and a limit of 40 mg/kg. One rinse leaves exactly 40. The page works out a microgram more, shows that as 41, and adds a second rinse.
- **The water that cloth holds** is a setting of each machine, with one figure for a drain and one for a spin.
- **The maximum for extensions is for the whole batch,** even if two baths have shade checks. The last extension is cut to what's left, and one that's stopped early counts in full. If the shade is still dark after that, or is too light, the wash goes on and its record says "Off shade".
- **A deviation** is a different dose, a run that was stopped early or over a minute late, or a shade that didn't match in the end. That's a real minute, even in practice.
- **Undo** goes back as far as the last start or stop of the timer. Two presses within half a second count as one.
- **A batch isn't started if the browser can't save its number,** or can't read the other batches, since it could then write over one. The page says so.
- **A batch keeps its own copy** of its recipe and machine. If two tabs edit the same recipe or machine, the second to save is asked before it replaces the first's change.
- **If the device's clock is set back during a run,** steps keep to the old time until no drum is running.

## The code

In site/src, rules/ has the types and plain functions, and wash.stet there is the place to start. state/ has what's saved, screens/ has a file for each screen, and parts/ has the views that they're made of. Each file has its own English words, and site/catalogs/tr.json has the Turkish.

A batch is saved as its steps, which are taken again when it's loaded. So a change to the arithmetic would change old records too, and needs a new version of the saved type. `stet check` stops at any change to that code or to its types' claims. Answer it with `Batch:same` only if no result changes, and never edit the files in golden/.

The page uses Stet's look, icons, dialogs, data_table and sortable. It leaves out extra/undo, since Undo here drops the journal's last step and has to outlast a reload, and toasts, since an alarm has to stay until its drum is stopped.
