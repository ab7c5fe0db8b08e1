# Denim Wash Floor Guide

A bath-by-bath guide for washing jeans, in Turkish and English. It scales water and doses to the load, counts what the wet cloth carries into the next bath, adds rinses as they're needed, and prints the batch record. It's a web page with no server, written in Stet, whose pages are experimental. It has been tried only in Chromium.

    stet run --watch                 # serves it at http://127.0.0.1:8080
    stet prove --thorough            # proves the rules
    stet test --thorough --scripts   # runs the tests, most of which need Chromium
    stet release                     # writes the site to site/dist

Serve site/dist at the top of a site, and send index.html for any address that isn't a file.

## Using it

For a first look, press **Try a practice batch**, where each minute takes a second.

1. Enter your own **Machines** and **Recipes**. Those that come with the page are illustrations, and not a chemical supplier's advice.
2. On the **Floor**, choose a machine, a recipe and the dry weight. The whole plan is shown before you start.
3. Follow the prompts: fill, dose, run, check the shade, drain. If a different amount went in, say so, and the rinses are worked out again. Several machines can run at once, and the page rings when one's time is up.
4. Print the record, which has each bath, the residue, any deviations, and lines to sign.

Everything is saved in this browser as you go, and nowhere else, so print the records that you need to keep.

## The rules

These are proved in site/src/rules, for every recipe, load and order of steps.

- **A bath never begins while the calculated residue exceeds the recipe's limit for it.** A rinse is added when a limit is exceeded, and only then. Each one removes at least a quarter of a substance that's over its limit, and none of the recipe's baths is skipped. Only a dose adds residue, and only a drain removes any, in proportion to the water.
- **Water held in the cloth counts toward the next fill.** Held and fresh water add up to just the bath's volume. No fill is empty or negative, or overflows the machine.
- **Extensions together never exceed the recipe's maximum minutes.** A dark shade gets more time while any is left, and no other shade does. All the timers together never come to more than the baths' own minutes and those extensions.
- **Amounts follow the load.** A bath's water is the recipe's ratio, rounded up to a liter, or the machine's lowest level if that's more. A dose is its rate times the whole bath or the dry weight, to the nearest gram, and at least 1 g. A load is refused just when it or its water doesn't fit the machine, or the recipe has no baths.

The rest is only tested: that the prompts, the chart and the record show those figures; that each step is asked for in turn; the length of each extension; and timers, undo, saving, deviations and the editors. The residue is also compared with a separate model of dilution, on generated recipes. No test covers the chime, keeping the screen awake or opening offline, and no native speaker has checked the Turkish.

The page doesn't control the machine. It can't stop a drum that's left running, but it rings, and the record shows the real time.

## Where the brief was silent

- **Residue** is in milligrams of product, as dosed, for each kilogram of dry cloth, in six families. Chemicals are taken to mix evenly, and never to react, be used up or cling to the fiber. It's a calculation, and not a measurement.
- **The water that cloth holds** is a setting of each machine, with one figure for a drain and one for a spin.
- **The maximum for extensions is for the whole batch,** even if two baths have shade checks. The last extension is cut to what's left, and one that's stopped early counts in full. If the shade is still dark after that, or is too light, the wash goes on and its record says "Off shade".
- **A deviation** is a different dose, a run that was stopped early or over a minute late, or a shade that didn't match in the end.
- **Undo** goes back as far as the last start or stop of the timer. Two presses within half a second count as one.
- **A batch keeps its own copy** of its recipe and machine. If two tabs edit the same recipe or machine, the last save wins.

## The code

In site/src, rules/ has the types and plain functions, and wash.stet there is the place to start. state/ has what's saved, screens/ has a file for each screen, and parts/ has the views that they're made of. Each file has its own English words, and site/catalogs/tr.json has the Turkish.

A batch is saved as its steps, which are taken again when it's loaded. So a change to the arithmetic would change old records too, and needs a new version of the saved type.

The page uses Stet's look, icons, dialogs, data_table and sortable. It leaves out extra/undo, since Undo here drops the journal's last step and has to outlast a reload, and toasts, since an alarm has to stay until its drum is stopped.
