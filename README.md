# Denim Wash Floor Guide

This page guides a laundry's operator through washing jeans, a bath at a time, in Turkish or English. It scales the water and the doses to the load, and prompts each fill, dose, run, shade check and drain. Wet jeans carry water and chemicals into the next bath, so it takes that water off the fill, and adds rinses until they're clean enough to go on. At the end it prints a record to sign.

It has no server, and saves everything in the browser as you go. It's written in Stet, whose pages are experimental. It has been tried only in Chromium.

## Wash a first batch

Run `stet run` in this folder, and open http://127.0.0.1:8080. If the page is in Turkish, press **English**.

This example is for a browser that has never opened the page. It's a practice batch, in which each minute takes a second. Leave at least a second between presses, and less than a minute.

| Do this | And you'll see |
|-|-|
| Press **Try a practice batch**. | The heading is "Load Washer 1". |
| Set **Recipe** to Dark rinse wash, and set **Dry weight (kg)** to 80. | The plan has "1,520 L" of fresh water, "160 L" carried by the cloth, "33 min" of run time and one "Added rinse". |
| Press **Start the batch**. | "Bath 1 of 3 · Desize" begins with "Fill 640 L". |
| Press **Filled**. | It says "Add 640 g" of "Amylase", which is "1 g/L × 640 L". |
| Press **Added**. | It says "Add 320 g" of "Detergent". |
| Press **Added**. | It says "Run 15 min". |
| Press **Start the timer**, wait 15 seconds, and press **Drum stopped**. | It says "Drain", and "The cloth will keep about 80 L." |
| Press **Drained**. | The detergent is at 500 mg/kg, and the next bath allows 100. So "Bath 2 of 3 · Added rinse" comes first. The cloth holds 80 L of its 640, so it says "Fill 560 L". |
| Press **Filled**. | It says "Run 3 min". |
| Press **Start the timer**, wait 3 seconds, and press **Drum stopped**. | It says "Drain". |
| Press **Drained**. | "Bath 3 of 3 · Soften" begins with "Fill 320 L". |
| Press **Filled**. | It says "Add 1,600 g" of "Silicone softener", which is "20 g/kg × 80 kg". |
| Press **Added**. | It says "Run 15 min". |
| Press **Start the timer**, wait 15 seconds, and press **Drum stopped**. | It says "Drain and spin". |
| Press **Drained**. | It says "Unload". |
| Press **Open the batch record**. | "Practice batch 1" is "To recipe", with "1,520 L" of fresh water. The softener began with "Detergent 63 ≤ 100 mg/kg". |

**Print** puts that record on paper. Before a real wash, enter your own **Machines** and **Recipes**, since those that come with the page are illustrations, and not a chemical supplier's advice. Then load a machine from the **Floor**. Several can run at once.

## What is proved, and what is only tested

A proved rule holds for any recipe, load and order of steps. The proofs are about the figures that the page works out, in one version and one tab, and by the page's clock. They stop at 9 million tonnes of one substance in the drum, where a dose would overflow.

**The screens are only tested.** Nothing proves that a prompt, the plan, the chart or the record shows those figures, that what's typed is read rightly, or that a button sends the step that it shows.

The page checks as it runs that each number that's typed or loaded is in range, and that each saved step is in turn. No test covers opening offline, and no native speaker has checked the Turkish.

### Residue and rinses

Residue is in milligrams of product, as dosed, for each kilogram of dry cloth. Each product leaves one of six families, or is "Not tracked". Any bath with no doses is a rinse.

These are proved:

- **A bath never begins while the calculated residue exceeds the recipe's limit for it.** A rinse is added just when a limit is exceeded. Each added rinse that counts removes at least a quarter of any substance that's over its limit, however it's filled.
- The residue follows from the liters, grams and rinse times that were recorded. Only a dose or "I added more" adds any, and only a drain removes any, in proportion to the water. A product that's "Not tracked" adds nothing.
- A rinse is too short to count just if its runs, extensions included, come to less than half its own minutes by its timer. It then takes no residue away, and leaves the usual water in the cloth. It isn't repeated, but the limits may add a rinse.
- Rounding the residue to a microgram never misses a rinse. It adds less than 3 micrograms to the whole load.
- A limit is found to be untracked just if no earlier bath's product leaves its family.

These are only tested:

- A plan comes to an end, and expects each rinse to run in full.
- "Stop early" warns if a rinse would be too short, and the record marks such a rinse.
- The editor and the plan warn of an untracked limit, and the record says "not tracked" in place of a figure. The recipe can still be run.

### Water and doses

Each machine has a setting for the water that cloth holds after a drain, and another for after a spin.

These are proved:

- **Water held in the cloth counts toward the next fill.** The held water and the fresh water that's asked for add up to the bath's volume. No fill is empty, or overflows the machine.
- A bath's volume is the dry weight times the recipe's ratio, rounded up to a liter, or the machine's lowest level if that's more.
- A dose is its rate times the bath as it was filled, or times the dry weight, to the nearest gram and at least 1 g. The plan expects those same doses.
- A load doesn't fit just when it or its water is too much for the machine, or the recipe has no baths.

### Steps, and when the floor doesn't go as prompted

These are proved:

- No step is left out. The recipe's baths come in order, and each is drained before the next begins. No drain is asked for until the bath's doses, runs and shade checks have been recorded.
- The step that's asked for is always accepted, even with a different dose or an early stop. The only others are Undo, abandoning, "Change the minutes" and the next three.
- "I filled a different amount" takes whole liters of fresh water, just if the bath is then between the machine's levels and has at least 3 L for each kilogram. A refusal gives just that range.
- "I added more" takes 1 to 30,000,000 g of any of the bath's products, tracked or not, as often as needed, just from the bath's last dose until its drain. It counts toward the residue as that product's dose does, and changes none of that bath's prompts, runs, extensions or stands.
- "Rinse first" is accepted just at the fill of one of the recipe's own baths. Each choice gives one "Extra rinse", with the settings of the recipe's added rinse, and it can be chosen again afterward.

These are only tested:

- The plan and the chart follow a departure at once, and expect the rest to go as prompted.
- "I added more" asks which product if the bath has several, and chooses none for the operator.

### Extensions and late runs

An extension is a further run for a shade that's too dark. The recipe gives its usual length, and a maximum for the batch.

These are proved:

- **The extensions that are prompted never total more than the recipe's maximum.** One that's stopped early counts in full. The drum itself can run for longer, since the page can't stop it.
- A dark shade gets one extension while any minutes are left, at the usual length, or what's left if that's less. Otherwise, and for any other shade, the wash goes on.
- Time run over in a bath with a shade check uses up the maximum too. The whole seconds that such runs went over are added up for the batch, first runs included, and an early stop gives none back. Up to 60 in all are free. Past that, the sum's whole minutes are the minutes run late.
- So in a real batch, an extension starts only if it, the earlier extensions and those seconds come to at most the maximum and one minute.
- In a practice batch, each run has a free real minute of its own, and is then late by the minutes that its timer shows. So 61 seconds over uses up 61 minutes.
- "Change the minutes" is accepted just until an extension is started, and never for a bath's first run. It takes a whole number from 1 to 30, even if the usual length is more, and no more than the maximum has left for that extension. A refusal records nothing.
- The prompt, the timer, the recorded run and the maximum all go by the last change. No other extension, run or stand changes.

These are only tested:

- A refused change is told the range. An accepted one sets the alarm too, and decides whether the stop was early or late. Changing to the minutes that are already prompted is a step like any other.
- The shade check and the record show all the minutes run late, even if they're more than was left.

### Stands

A stand is time that the jeans spend in chemicals while the drum is still. It uses no extension minutes. A recipe's longest stand is 1 to 240 minutes, and 10 unless it's changed.

It's proved that a stand is timed just while a recorded dose is in a drum that isn't running. That's from a bath's first dose to its start, and from a stop to the next start or the drain. Abandoning ends it.

It's only tested that a stand goes by real time in a practice batch too.

### Undo

It's proved that an undo takes back just the last step, such as one change of minutes. It never gives back minutes that were run, or reopens a batch that has ended.

These are only tested:

- Undo goes back as far as the last start or stop of the timer. So more of a product that's entered during a run can be undone until the run is stopped.
- Two presses within half a second count as one.
- No press of Undo takes a step forward, by whichever key. It keeps the focus, even when there's no more to undo, and no prompt's button takes the focus from it.
- Undoing a bath's first dose pauses its stand. That carries on when the dose is entered again, even if a rinse has been put before the bath meanwhile.
- Undoing a drain resumes the stand as if it had never ended, and more can be added to that bath again.

### The clock and the alarm

These are proved:

- A run is due just when its minutes have passed.
- The page's clock loses no time that it saw pass, however the device's was set before. From one reading to the next, it moves on by the time that the page waited or that the device's clock moved forward, whichever is more, to within a second.

These are only tested:

- Runs, stands and the countdown go by that clock, through a reload and in another tab, and it doesn't drift.
- If the device's clock is set back during a run or a stand, steps keep to the old time until nothing is being timed. A second or less is taken for a clock that lags, and catching that up adds no time.
- The page rings when a run is due or a stand is too long, and not before, and goes on until it's answered. After a reload it can't ring until it's touched, and says so. It keeps the screen awake during each run and stand. The test of this has no real speaker or screen.

### The record

These are proved:

- Each step records what the operator was told, or what he said he did. A later step never alters it, except that a change replaces its extension's minutes. Only Undo can reopen a drained bath.
- A record is "To recipe" just when its wash finished with no deviation. A deviation is any of these:
  - a fill or a dose that wasn't as prompted, or more of a product;
  - an extra rinse, once it's filled;
  - a run that was stopped early, as any rinse that's too short was, or more than a real minute over;
  - a stand that was longer than the recipe allows;
  - a bath whose last shade check wasn't a match.
- Nothing else is one, such as a change of minutes or a sum of small overruns. So a record can say "4 min run late" and be "To recipe".
- A record is "Off shade" just when its wash finished, and its very last shade check wasn't a match.

These are only tested:

- A record shows each bath, the residue, each deviation, any other outcome, and lines to sign. Each further amount of a product has its own line, with its time. A rinse that's too short has no deviation besides its early stop.
- Its fresh water is that of the baths filled so far, and its added rinses leave out any extra rinse.
- Every printed sheet begins with the batch's name, its lot and when it was loaded, and nothing is covered or cut off.

### Saving and editing

These are proved:

- A batch's saved steps give the same batch back. It keeps its own copy of its recipe and machine.
- A batch isn't started in a busy machine, or under another batch's number, going by the batches that its tab has read. This rests on Stet's model of a page.
- The bath editor keeps just the figures, doses and limits that were entered, and keeps no bath while a product's "Leaves" is blank. Opening a bath changes no figure or dose, and never loosens a limit.

These are only tested:

- Batches are stored in the browser as JSON, and their numbers are reserved. The tests include a save or a read that fails, and two tabs acting on one batch or machine.
- The editors' fields, names included, reach the recipe and the machine, and a complete bath is accepted.
- An editor asks before it loses typing, or replaces another tab's change.

### The layout

These are only tested:

- The guide's chart scrolls sideways to the current bath when it opens and at each new bath, without moving the page. It stays where it's been scrolled to until the bath changes, or the screen or its columns change size. A record's chart starts at the first bath.
- The chart's figures keep to their columns, and it says when there's more to scroll to.
- An alarm covers none of the top bar's links.
- The buttons at a Light bleach wash's extension, and at its Neutralize fill, are in view on a screen of 390 by 800.
- A double tap removes one product or one bath, on five sizes of screen.

### Older batches

The rules above are the fifth edition. A batch keeps the edition that it began under, so that a signed record never changes. These differences are proved:

- In the fourth and earlier, a real batch's runs each have a free minute of their own.
- In the third and earlier, "Change the minutes" isn't accepted.
- In the second and earlier, nor are "I filled a different amount", "I added more" and "Rinse first". Every rinse counts, however short it is.
- In the first, there are no stands, and a late run uses up no minutes.

These are only tested:

- A batch of the first edition is "Off shade" if any bath ended so.
- Twelve batches and a set of recipes, just as earlier releases saved them, still give the same records and plan.

## Limits

An operator is likely to meet these:

- **There's no backup.** Nothing can be exported, so clearing the browser's data erases every recipe and record. Print the records that you need to keep.
- **Residue is plain dilution.** Chemicals are taken to mix evenly, and never to react, be used up or cling to the fiber. Nothing is measured.
- **A fill or a dose can't be corrected once the timer has started, and nothing can be added to a bath that's been drained.** An overdose that's noticed before the drain goes in with "I added more". After it, there's only "Rinse first" and the remarks.
- **There's one maximum for the whole batch,** even if two baths have shade checks.
- **A bath's stands have no limit together.** Each is judged alone, so two hours in the bleach can be "To recipe".
- **Drained jeans have no longest stand,** even if they haven't been rinsed.
- **A stand isn't timed while its first dose is undone,** though the product may be in the drum.
- **A drain that's undone and entered again takes the later time,** so it can record a long stand that never happened.
- **Nothing warns if only some of a family's products are tracked.** Its residue then shows too low.
- **Water is in whole liters, and doses in whole grams,** which is coarse for a sample load. 2.1 kg of cloth is taken to hold 3 L, so a residue of 191 mg/kg shows as 390. After a spin, 10 kg can show 2,000 for 2,021, and so miss a rinse. A dose of 0.2 g is prompted as 1 g.
- **An abandoned batch's record counts an extension that was prompted but never started.**
- **A run that's abandoned has no stop,** so however late it was, it's no deviation and has no minutes run late.
- **On a short phone a prompt's buttons can need a scroll.** Even at 390 by 800, the bottom bar can hide a fill's second button, as it does at a rinse that two limits call for.
- **An alarm floats just below the top bar.** On a phone it covers the screen's heading, and several at once can cover the buttons under that.
- **A release opens in English** even in a Turkish browser, until "Türkçe" is pressed once.

These are rare:

- **Two tabs can clash.** Another tab sees a batch only once it's on disk. If a save fails, the other tabs change nothing until it succeeds or its tab is closed, and closing that tab loses its unsaved steps. They take half a second to notice. In that time, or while a save is under way, two tabs could load one machine, and if both change one batch, the later save wins. A batch's number is reserved at once, so two tabs could share one only by starting within a few milliseconds.
- **Every tab needs a reload after an update.** An older page can't read a batch of a newer edition, and drops what it doesn't know from any batch or recipe that it saves.
- **A changed clock can lose or add time.** If it's set back while the page is closed or asleep, that much of the time away may not be counted. If it's set back during a stand, and that stand's drain is undone after a later step, the stand loses that much. The page can't tell sleep from a clock that's set forward, so every jump forward counts as time that passed, even one that only puts the clock right again. That ends a run early, and can make it late or a stand too long.
- **A batch isn't started if the browser can't save its number,** or can't read the other batches, since it could then write over one. The page says so.
- **A batch that can't be read** is reported under Records. It keeps its number, but its machine is shown as free.
- **An alarm uses the name that its machine had when it was loaded,** though the Floor shows a new one.
- **A copy of a recipe can mix two versions.** If another tab saves the original meanwhile, the copy takes its new settings but keeps the old baths, with no question.
- **Rounding to a microgram can bring a needless rinse.** Take 100 kg that holds 60%, a bath at 1:9 with 10 g/kg of enzyme, rinses at 1:10, and a limit of 40 mg/kg. One rinse leaves exactly 40. The page works out a microgram more, shows that as 41, and adds a second rinse.
- **Chromium repeats a sheet's heading only if it fits in a quarter of the sheet.** That leaves room for a lot of over 1,000 characters.

## Working on it

    stet run --watch                 # serves the page, and follows your edits
    stet prove --thorough            # proves the rules
    stet test --thorough --scripts   # runs the tests, most of which need Chromium
    stet release                     # writes the site to site/dist

Serve site/dist at the top of a site, and send index.html for any address that isn't a file. Use HTTPS, or the page can't open offline, keep the screen awake, or retry a batch's failed save and hold other tabs back meanwhile.

In site/src, rules/ has the types and plain functions, and wash.stet there is the place to start. state/ has what's saved, screens/ has a file for each screen, and parts/ has the views that they're made of. Each file has its own English words, and site/catalogs/tr.json has the Turkish.

A batch is saved as its steps, which are taken again when it's loaded. So a change to the arithmetic would change old records too, and needs a new edition, as rules/edition.stet explains. `stet check` stops at any change to that code or to its types' claims. Answer it with `Batch:same` only if no result changes, and never edit the files in state/golden. `stet prove` lists `stepped` as assumed to return because of the overflow at 9 million tonnes.

The tests' helpers are in rules/fixtures.tests, screens/operator.tests and screens/real_time.tests. Separate models follow the residue and the extensions through generated recipes and steps, and every page test checks that no machine has two batches. The scripts in test/ share test/harness, and check what a page test can't: the alarm's tones and wake locks, the printed PDFs, and a browser that refuses to read. readme.tests follows the example above.

The page uses Stet's look, icons, dialogs, data_table and sortable. It leaves out extra/undo, since Undo here drops the journal's last step and has to outlast a reload, and toasts, since an alarm has to stay until it's answered.
