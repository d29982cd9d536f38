#!/usr/bin/env node
// Text that comes from an input method, such as dictation. Stet's page tests have no step for that.
import assert from "node:assert/strict";
import { with_tab } from "./lib/chromium.mjs";

const field = `document.querySelector(".word-field input")`;

await with_tab(async (send) => {
  async function evaluate(expression) {
    const answer = await send("Runtime.evaluate", { expression, returnByValue: true, awaitPromise: true });
    assert.equal(answer.exceptionDetails, undefined);
    return answer.result.value;
  }

  async function press(key, details) {
    await send("Input.dispatchKeyEvent", { type: "keyDown", key, ...details });
    await send("Input.dispatchKeyEvent", { type: "keyUp", key });
  }

  const compose = (text) =>
    send("Input.imeSetComposition", { text, selectionStart: text.length, selectionEnd: text.length });
  const commit = (text) => send("Input.insertText", { text });
  const cancel = () => compose("");
  const type_space = () => press(" ", { text: " " });
  const texts = (selector) =>
    evaluate(`[...document.querySelectorAll("${selector}")].map((it) => it.textContent)`);
  const speech = async () => (await texts(".speech-line .tile")).join(" ");
  const desk = async () => [await speech(), await evaluate(`${field}.value`)];

  async function clear() {
    await evaluate(`[...document.querySelectorAll("button")].find((it) => it.textContent === "Clear").click()`);
    await evaluate(`${field}.focus()`);
    assert.deepEqual(await desk(), ["", ""]);
  }

  while (!(await evaluate(`${field} !== null`))) await new Promise((resolve) => setTimeout(resolve, 50));

  // What's committed counts once, and what's revised or canceled doesn't count.
  for (const drafts of [["your", "your voice", "your voice is"], ["your gaze is", "your voice is"]]) {
    await clear();
    for (const text of drafts) await compose(text);
    await commit("your voice is");
    await type_space();
    assert.deepEqual(await desk(), ["your voice is", ""]);

    await clear();
    for (const text of drafts) await compose(text);
    await cancel();
    assert.deepEqual(await desk(), ["", ""]);
  }
});
