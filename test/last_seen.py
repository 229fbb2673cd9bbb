#!/usr/bin/env python3
"""Runs the built server with the most records, and with a disk that takes no more."""
import resource
import sys
from concurrent.futures import ThreadPoolExecutor

sys.dont_write_bytecode = True
from client import MAX_CONTACTS, Device, an_owner_and_her_watchers, run, running, sign_off, verb

NAMES = [f"v{i}" for i in range(MAX_CONTACTS)]


def words_of(name):
    return name + "\U0001f600" * 4000


def records_sent_to_di():
    di = Device("di")
    di.send("<presence/>")
    stanzas = [di.next() for _ in NAMES]
    assert di.senders(1) == {"di@center/phone"}
    di.sync()
    assert {(each.get("type"), len(each)) for each in stanzas} == {("unavailable", 2)}
    return {each.get("from"): (each[0].text, each[1].get("stamp")) for each in stanzas}


def a_full_roster_leaves_and_a_full_audience_asks():
    global records
    ann, di = Device("ann"), Device("di", "desk")
    di.carry_out(verb("subscribe", *NAMES))
    volunteers = [Device(name) for name in NAMES]
    for name, volunteer in zip(NAMES, volunteers):
        volunteer.send(
            verb("subscribed", "di") + verb("subscribe", "ann")
            + "<presence/>" + sign_off(words_of(name))
        )
    for volunteer in volunteers:
        volunteer.carry_out()

    ann.carry_out(verb("subscribed", *NAMES) + "<presence/>" + sign_off("Back at 3"))
    for volunteer in volunteers:
        assert volunteer.ask("ann").text == "Back at 3"

    records = records_sent_to_di()
    assert {sender: words for sender, (words, _) in records.items()} == {
        f"{name}@center": words_of(name)[:200] for name in NAMES
    }


def the_records_are_back():
    assert records_sent_to_di() == records


def a_full_audience_hears_changed_words_once():
    ann, watchers = an_owner_and_her_watchers("ann", NAMES, are_available=True)
    ann.carry_out(sign_off("Back at 3"))
    for watcher in watchers:
        assert watcher.senders(1, "unavailable") == {"ann@center/phone"}

    stamps = set()
    for words in ["Back at 4", words_of("ann")]:
        ann.send(sign_off(words))
        ann.sync()
        for watcher in watchers:
            record = watcher.next()
            assert (record.get("from"), record.get("type")) == ("ann@center", "unavailable")
            assert record[0].text == words[:200]
            stamps.add(record[1].get("stamp"))
            watcher.sync()
    assert len(stamps) == 1


def a_crowd_comes_and_goes_on_a_full_disk():
    def come_and_go(name, device):
        for i in range(100):
            device.carry_out("<presence/>" + sign_off(i))
            assert device.ask(name).text == str(i)
            device.carry_out(sign_off(f"{i} again"))
            assert device.ask(name).text == f"{i} again"

    crowd = [Device(name) for name in NAMES[:30]]
    resource.prlimit(server.pid, resource.RLIMIT_FSIZE, (4096, resource.RLIM_INFINITY))
    with ThreadPoolExecutor(len(crowd)) as pool:
        list(pool.map(come_and_go, NAMES, crowd))
    refusals = crowd[0].refusals(verb("subscribe", "x"))
    assert refusals == ["internal-server-error"]


with running():
    run(a_full_roster_leaves_and_a_full_audience_asks)
with running() as server:
    run(the_records_are_back, a_crowd_comes_and_goes_on_a_full_disk)
with running("--data", "new"):
    run(a_full_audience_hears_changed_words_once)
