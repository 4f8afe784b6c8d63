#!/usr/bin/env node
// Runs the largest draft there can be, 12 housemates and 100 jobs, on the built server. Every pick
// is compared with a plain model, and so are the offers and ticks that follow, up to the last trade
// there can be. Its organizer then plans as many more as one account may, everyone adds their old
// list to a new wish in one of those, and it all has to outlast a kill.
import assert from "node:assert/strict";
import { spawn } from "node:child_process";
import { once } from "node:events";
import { setTimeout as sleep } from "node:timers/promises";

const { PROGRAM, URL } = process.env;
let server;
let log = "";
process.on("exit", () => server?.kill("SIGKILL"));

async function waitFor(find) {
  for (let tries = 0; tries < 600; tries++) {
    const found = await find();
    if (found) return found;
    await sleep(50);
  }
  assert.fail(`gave up waiting. The server logged:\n${log}`);
}

async function start() {
  server = spawn(PROGRAM, { env: { ...process.env, SMTP: "log" } });
  for (const stream of [server.stdout, server.stderr]) stream.on("data", (text) => (log += text));
  await waitFor(() => fetch(`${URL}/healthz`).then((reply) => reply.ok, () => false));
}

async function call(person, name, args) {
  const reply = await fetch(`${URL}/_calls/${name}`, {
    method: "POST",
    headers: { "content-type": "application/json", origin: URL, cookie: person.cookie },
    body: JSON.stringify(args),
  });
  const body = await reply.text();
  assert.ok(reply.ok, `${name}: ${reply.status} ${body}`);
  person.cookie = reply.headers.get("set-cookie")?.split(";")[0] ?? person.cookie;
  return body && JSON.parse(body);
}

async function signUp(name) {
  const person = { name, cookie: "", minutes: 0, wishes: [] };
  const account = { name, email: `${name}@example.com`, password: "a long enough password" };
  log = "";
  await call(person, "account/join", account);
  const [, code] = await waitFor(() => log.match(/"Your code to join"\n.*?mail: +(\S+)\n/));
  await call(person, "account/join", { ...account, code });
  return person;
}

await start();
const people = [];
for (let n = 0; n < 12; n++) people.push(await signUp(`housemate${n}`));
const [organizer] = people;
const id = await call(organizer, "cleanups/start", { heading: { title: "Everything" } });
const board = () => call(organizer, "boards/one", { id });

for (let n = 0; n < 100; n++) {
  const details = { title: `Job ${n}`, room: "kitchen", minutes: 100 * (1 + (n % 6)) };
  await call(organizer, "planning/add_job", { id, details });
}

// The lists run from empty to all but one of the jobs, each in its own order.
const { invitation_code: code, jobs } = await board();
for (const [seat, person] of people.entries()) {
  await call(person, "housemates/join", { code });
  person.wishes = Array.from({ length: seat * 9 }, (_, rank) => jobs[(seat + rank * 7) % 100]);
  for (const job of person.wishes) {
    await call(person, "wishes/wish", { id, seen: job });
  }
}

// Every fifth job then moves to another room, which puts the wishes for it on hold.
for (const job of jobs.filter((_, n) => n % 5 === 0)) {
  const { id: job_id, ...was } = job;
  job.room = "laundry";
  const change = { was, now: { ...was, room: job.room } };
  await call(organizer, "planning/change_job", { id, job_id, change });
}

const order = (await board()).housemates.map((housemate) => housemate.id);
await call(organizer, "planning/open_draft", { id, seen: { order, jobs, pick_count: 0 } });

const fewestMinutes = (items) =>
  items.reduce((best, it) => (it.minutes < best.minutes ? it : best));
const evenShare = jobs.reduce((sum, job) => sum + job.minutes, 0) / people.length;
const free = new Set(jobs);
const expected = [];
while (free.size > 0) {
  const picker = fewestMinutes(people);
  const fitting = [...free].filter((job) => picker.minutes + job.minutes <= evenShare);
  const job =
    picker.wishes.find((wish) => free.has(wish) && wish.room === "kitchen") ??
    fitting.sort((one, other) => other.minutes - one.minutes)[0] ??
    fewestMinutes([...free]);
  free.delete(job);
  picker.minutes += job.minutes;
  const seen = { order, jobs, pick_count: expected.length };
  await call(organizer, "picking/run_wish_list", { id, seen });
  expected.push([picker.name, job.title]);
}

// The model lapses each offer by itself, with no versions. Jobs go by their picks' numbers.
const idOf = (person) => order[people.indexOf(person)];
const drafted = expected.map(([name, title], index) => ({
  number: index + 1,
  id: jobs.find((job) => job.title === title).id,
  holder: people.find((person) => person.name === name),
  isDone: false,
}));
const offers = [];
const trades = [];

let seed = 1;
const below = (count) => (seed = (seed * 48271) % 2147483647) % count;
const oneOf = (items) => items[below(items.length)];

async function tryCall(person, name, args, isAllowed) {
  const reply = call(person, name, { id, ...args });
  await (isAllowed ? reply : assert.rejects(reply, /: 40[03] /));
  return isAllowed;
}

function lapse(isAffected) {
  for (const it of offers) if (it.status === "open" && isAffected(it)) it.status = "lapsed";
}

async function makeOffer(sender, recipient) {
  const rarity = oneOf([1, 4, 8]);
  const someOf = (holder) =>
    drafted.filter((job) => job.holder === holder && !job.isDone && below(rarity) === 0);
  const [gives, takes] = [someOf(sender), someOf(recipient)];
  const terms = { gives: gives.map((job) => job.number), takes: takes.map((job) => job.number) };
  const earlier = offers.filter((it) => it.sender === sender && it.recipient === recipient);
  const isAllowed =
    sender !== recipient &&
    gives.length + takes.length > 0 &&
    trades.length < 200 &&
    earlier.every((it) => it.status !== "open");
  const recipient_id = idOf(recipient);
  if (!(await tryCall(sender, "offers/make", { recipient_id, terms }, isAllowed))) return;
  for (const it of earlier) it.status = "closed";
  const offer = { sender_id: idOf(sender), recipient_id, number: earlier.length + 1, terms };
  offers.push({ sender, recipient, jobs: [...gives, ...takes], offer, status: "open" });
}

async function answer(it, verb) {
  const person = verb === "accept" || verb === "decline" ? it.recipient : it.sender;
  const from = verb === "dismiss" ? ["declined", "lapsed"] : ["open"];
  const isAllowed = from.includes(it.status);
  if (!(await tryCall(person, `offers/${verb}`, { seen: it.offer }, isAllowed))) return;
  it.status = verb === "decline" ? "declined" : "closed";
  if (verb !== "accept") return;
  for (const job of it.jobs) job.holder = job.holder === it.sender ? it.recipient : it.sender;
  trades.push(it.offer.terms);
  lapse((other) => trades.length === 200 || other.jobs.some((job) => it.jobs.includes(job)));
}

async function tick(job, person, is_done) {
  const isAllowed = person === job.holder || person === organizer;
  if (!(await tryCall(person, "checklist/set_done", { job_id: job.id, is_done }, isAllowed))) return;
  job.isDone = is_done;
  if (is_done) lapse((it) => it.jobs.includes(job));
}

async function compareOffers(person) {
  const isShown = (it) =>
    it.sender === person ? it.status !== "closed" : it.recipient === person && it.status === "open";
  const modeled = offers.filter(isShown).map(({ offer, status }) => ({ offer, status }));
  assert.deepEqual(new Set(await call(person, "offers/mine", { id })), new Set(modeled));
}

while (trades.length < 200) {
  for (let n = 0; n < 3; n++) await makeOffer(oneOf(people), oneOf(people));
  await answer(oneOf(offers.slice(-6)), "accept");
  await answer(oneOf(offers.slice(-30)), oneOf(["accept", "decline", "withdraw", "dismiss"]));
  const job = oneOf(drafted);
  await tick(job, oneOf([job.holder, organizer, oneOf(people)]), below(4) === 0);
  await compareOffers(oneOf(people));
}

await makeOffer(people[0], people[1]);

const planAgain = () => call(organizer, "cleanups/start_again", { id, heading: { title: "More" } });
const nextId = await planAgain();
for (let started = 2; started < 200; started++) await planAgain();

const listsIn = (id) => Promise.all(people.map((person) => call(person, "wishes/mine", { id })));
const oldLists = await listsIn(id);
assert.deepEqual(oldLists.map((list) => list.length), people.map((person) => person.wishes.length));
const removed = jobs[11];
await call(organizer, "planning/remove_job", { id: nextId, seen: removed });
const addedFirst = jobs[99];
await Promise.all(people.map((it) => call(it, "wishes/wish", { id: nextId, seen: addedFirst })));
const ownLists = await listsIn(nextId);
const bringBack = (person) => call(person, "last_time/bring_back", { id: nextId });
await Promise.all(people.filter((person) => person.wishes.length > 0).map(bringBack));

server.kill("SIGKILL");
await once(server, "exit");
await start();
const { stage, picks } = await board();
assert.equal(stage, "finished");
assert.deepEqual(picks.map((pick) => [pick.housemate.name, pick.job.title]), expected);
assert.deepEqual(picks.map((pick) => pick.holder_id), drafted.map((job) => idOf(job.holder)));
assert.deepEqual(picks.map((pick) => pick.is_done), drafted.map((job) => job.isDone));
assert.deepEqual((await board()).trades.map((trade) => trade.terms), trades);
for (const person of people) await compareOffers(person);
const comesBack = (wish) => wish.job_id !== removed.id && wish.job_id !== addedFirst.id;
const joinedLists = ownLists.map((own, seat) => [...own, ...oldLists[seat].filter(comesBack)]);
assert.deepEqual(await listsIn(nextId), joinedLists);
assert.deepEqual(await listsIn(id), oldLists);
assert.equal((await call(people[11], "boards/mine", {})).length, 200);
await assert.rejects(planAgain(), /400 .*up to 200 cleanups/);
process.exit(0);
