#!/usr/bin/env node
// Text that comes from an input method, such as dictation. Stet's page tests have no step for that.
import assert from "node:assert/strict";
import { with_tab } from "./lib/chromium.mjs";

const field = `document.querySelector(".word-field input")`;

await with_tab(async (send) => {
  async function evaluate(expression) {
    const answer = await send("Runtime.evaluate", { expression, returnByValue: true, awaitPromise: true });
    assert.equal(answer.exceptionDetails, undefined);
    return answer.result.value;
  }

  async function press(key, details) {
    await send("Input.dispatchKeyEvent", { type: "keyDown", key, ...details });
    await send("Input.dispatchKeyEvent", { type: "keyUp", key });
  }

  const compose = (text) =>
    send("Input.imeSetComposition", { text, selectionStart: text.length, selectionEnd: text.length });
  const commit = (text) => send("Input.insertText", { text });
  const cancel = () => compose("");
  const type_space = () => press(" ", { text: " " });
  const press_down = () => press("ArrowDown", { windowsVirtualKeyCode: 40 });
  const texts = (selector) =>
    evaluate(`[...document.querySelectorAll("${selector}")].map((it) => it.textContent)`);
  const speech = async () => (await texts(".speech-line .tile")).join(" ");
  const desk = async () => [await speech(), await evaluate(`${field}.value`)];

  async function paste(text) {
    await evaluate(`navigator.clipboard.writeText(${JSON.stringify(text)})`);
    await press("v", { modifiers: 2, commands: ["paste"] });
  }

  async function clear() {
    await evaluate(`[...document.querySelectorAll("button")].find((it) => it.textContent === "Clear").click()`);
    await evaluate(`${field}.focus()`);
    assert.deepEqual(await desk(), ["", ""]);
  }

  while (!(await evaluate(`${field} !== null`))) await new Promise((resolve) => setTimeout(resolve, 50));

  // What's committed counts once, and what's revised or canceled doesn't count.
  for (const drafts of [["your", "your voice", "your voice is"], ["your gaze is", "your voice is"]]) {
    await clear();
    for (const text of drafts) await compose(text);
    await commit("your voice is");
    await type_space();
    assert.deepEqual(await desk(), ["your voice is", ""]);

    await clear();
    for (const text of drafts) await compose(text);
    await cancel();
    assert.deepEqual(await desk(), ["", ""]);
  }

  async function select_held_up_word() {
    await paste("your mumble is mumble than honey ");
    await evaluate(`${field}.setSelectionRange(0, 6)`);
  }

  const starts = {
    "an empty field": async () => {},
    "a word that's begun": () => paste("O d"),
    "a highlight that has moved": () => paste("O d").then(press_down),
    "a word that holds up others": select_held_up_word,
  };

  // The desk after an edit, and again after a space.
  async function desks_after(start, edit) {
    await clear();
    await start();
    await edit();
    const edited = await desk();
    await type_space();
    return [edited, await desk()];
  }

  // Wherever it begins and whatever it goes through, composing ends as pasting or deleting does.
  for (const [name, start] of Object.entries(starts)) {
    for (const drafts of [["g"], ["gaze ", "gaze, is mumble "], [" ", "x y"]]) {
      for (const last of ["", "arker", " ", "!", " Crow your", "far sweeter. ", "mu mu x "]) {
        const composed = await desks_after(start, async () => {
          const before = await speech();
          for (const text of drafts) {
            await compose(text);
            assert.equal(await speech(), before, `composing “${text}” at ${name} changed the speech`);
          }

          await (last === "" ? cancel() : commit(last));
        });

        const plain = await desks_after(start, async () => {
          await paste(last === "" ? "g" : last);
          if (last === "") await press("Backspace", { windowsVirtualKeyCode: 8 });
        });

        assert.deepEqual({ name, drafts, last, desks: composed }, { name, drafts, last, desks: plain });
      }
    }
  }

  // A phone's keyboard composes every word, so a suggestion can be picked before it's committed.
  await clear();
  await compose("vo");
  assert.deepEqual(await texts("[role=option]"), ["voice"]);
  await evaluate(`document.querySelector("[role=option]").click()`);
  await paste("is ");
  assert.deepEqual(await desk(), ["voice is", ""]);

  // Leaving the field commits.
  await clear();
  await compose("your voice");
  await evaluate(`${field}.blur()`);
  assert.deepEqual(await desk(), ["your", "voice"]);
});
