// Takes the Dark rinse wash through its first bath, and notes each tone and wake lock on the way.
const second = 1000;
const minute = 60 * second;

// The page rings every 4 seconds, so any longer than that is a silence.
const silence = 5 * second;

// The device's clock skips the long waits.
let skipped = 0;
const realNow = Date.now;
Date.now = () => realNow() + skipped;
const skipTo = (moment) => (skipped += Math.max(0, moment - Date.now()));

// A tone counts only if it's wired to the speaker.
const tones = [];
const { connect } = AudioNode.prototype;
const { start } = AudioScheduledSourceNode.prototype;
const isHeard = (node) => node instanceof AudioDestinationNode || (node.next && isHeard(node.next));
AudioNode.prototype.connect = function (next) {
  this.next = next;
  return connect.call(this, next);
};
AudioScheduledSourceNode.prototype.start = function (...when) {
  if (isHeard(this)) tones.push(Date.now());
  return start.apply(this, when);
};

// A headless browser has no screen to keep awake, so this grants the locks.
const locks = [];
const isAwake = () => locks.some((lock) => !lock.released);
WakeLock.prototype.request = async () => {
  const lock = Object.create(WakeLockSentinel.prototype, {
    released: { value: false, writable: true },
    release: { value: async () => void (lock.released = true) },
  });
  locks.push(lock);
  return lock;
};

const sleep = (time) => new Promise((wake) => setTimeout(wake, time));

function expect(what, holds) {
  if (!holds) throw new Error(`Expected that ${what}, at “${document.title}”.`);
}

async function soon(what, holds) {
  for (let tries = 0; tries < 300 && !holds(); tries++) await sleep(100);
  expect(what, holds());
}

const find = (tag, text) =>
  [...document.querySelectorAll(tag)].find((element) => element.textContent.includes(text));

// Returns a moment just before the press.
async function press(label) {
  await sleep(second);
  await soon(`there's a button “${label}”`, () => find("button:enabled", label));
  const before = Date.now();
  find("button", label).dispatchEvent(new PointerEvent("pointerup", { bubbles: true }));
  find("button", label).click();
  return before;
}

function enter(field, value) {
  field.value = value;
  for (const type of ["input", "change"]) field.dispatchEvent(new Event(type, { bubbles: true }));
}

// The page is silent up to `due`, and then rings again and again until `label` is pressed.
async function expectRinging(due, label) {
  skipTo(due - 2 * second);
  await soon(`it rings for “${label}”`, () => tones.length > 0);
  expect(`it's silent until “${label}” is due`, tones[0] >= due);
  await soon("it goes on ringing", () => tones.at(-1) - tones[0] > silence);
  const pressed = await press(label);
  await sleep(second);
  tones.length = 0;
  await sleep(silence);
  expect(`it's silent after “${label}”`, tones.length === 0);
  return pressed;
}

async function wash() {
  await soon("the load's form is shown", () => find("option", "Dark rinse wash"));
  enter(document.querySelector("select"), find("option", "Dark rinse wash").value);
  enter(document.querySelector("input"), "80");
  for (const label of ["Start the batch", "Filled"]) await press(label);
  await sleep(second);
  expect("the screen may sleep before the first dose", locks.length === 0);

  await press("Added");
  await soon("the screen is kept awake from the first dose", isAwake);
  await press("Added");
  const started = await press("Start the timer");
  const stopped = await expectRinging(started + 15 * minute, "Drum stopped");
  expect("the screen has been awake all along", locks.length === 1 && isAwake());

  // The browser takes the lock away whenever the tab is hidden.
  locks[0].released = true;
  await soon("the screen is kept awake again", isAwake);

  await expectRinging(stopped + 10 * minute + second, "Drained");
  await soon("the screen may sleep after the drain", () => !isAwake());
}

wash()
  .then(() => "passed", (error) => error.message)
  .then((verdict) => fetch("/verdict", { method: "POST", body: verdict }));
