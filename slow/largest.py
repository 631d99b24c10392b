#!/usr/bin/env python3
"""Fills the built server to its limits, and times its heaviest screens. It takes over a minute.

Run it from the project's top, after `stet build`.
"""
import http.client, json, os, socket, subprocess, tempfile, time, uuid

VESSELS, COMPARISONS, PACKED, MENU, INGREDIENTS = 300, 500, 20, 30, 30
RECIPES, DAYS, SERVINGS = 500, 30, 150


class HeadCook:
    def __init__(self, port):
        self.port, self.cookie = port, ""
        self.call("account/sign_in", email="head@example.com", password="a-long-password")

    def call(self, name, /, **arguments):
        connection = http.client.HTTPConnection("127.0.0.1", self.port, timeout=60)
        sent = json.dumps(arguments, ensure_ascii=False).encode()
        connection.request("POST", f"/_calls/{name}", sent, {
            "content-type": "application/json",
            "cookie": self.cookie,
            "idempotency-key": str(uuid.uuid4()),
            "origin": f"http://127.0.0.1:{self.port}",
        })
        reply = connection.getresponse()
        body = reply.read()
        assert reply.status < 300, (name, reply.status, body)
        self.cookie = reply.getheader("set-cookie", self.cookie).split(";")[0]
        return json.loads(body or "null")

    def timed(self, name, **arguments):
        started = time.monotonic()
        result = self.call(name, **arguments)
        print(f"{name}: {time.monotonic() - started:.2f} s")
        return result


def fill_shelf(head, poured_count, filled_count):
    """Makes one long chain of comparisons with these figures, so that its numbers are huge."""
    vessels = [
        head.call("vessels/add", details={"name": f"Pot {n}", "kind": "pot", "color": "tin"})
        for n in range(VESSELS)
    ]
    for n in range(COMPARISONS):
        at = n % (VESSELS - 1)
        figures = {
            "poured_count": poured_count, "poured": vessels[at],
            "filled_count": filled_count, "filled": vessels[at + 1],
        }
        comparison = head.call("comparisons/record", figures=figures)
        head.call("comparisons/confirm", seen={"id": comparison, "revision": 0})
    return vessels


def plan_trip(head, vessels, packed, amount, serves, potted=None):
    """With `potted`, that much of the first ingredient is all that goes in the pot."""
    trip = head.call("trips/add", name="Everywhere", riders=200)
    for vessel in packed:
        head.call("trips/set_packed", vessel=vessel, id=trip, is_packed=True)
    for n in range(MENU):
        ingredients = [
            {
                "id": i, "name": f"Grain {n} {i}", "amount": amount,
                "vessel": vessels[(n + 7 * i) % len(vessels)],
            }
            for i in range(INGREDIENTS)
        ]
        if potted:
            ingredients = [ingredients[0] | {"amount": potted}] + [
                it | {"in_pot": False} for it in ingredients[1:]]
        details = {
            "title": f"Dish {n}", "course": "main", "serves": serves, "ingredients": ingredients,
        }
        recipe = head.call("recipes/add", details=details)
        head.call("trips/set_on_menu", recipe=recipe, id=trip, is_on_menu=True)
    return trip


def check_meals(head, trip):
    """Serves two dishes as often as it may, which leaves the others to be counted once each."""
    menu = head.call("trips/one", id=trip)["menu"]
    times = [
        {"day": day, "sitting": sitting}
        for day in range(1, DAYS + 1) for sitting in ["breakfast", "lunch", "dinner"]
    ]
    for n in range(SERVINGS):
        head.call("meals/serve", id=trip, time=times[n % len(times)], recipe=menu[n // len(times)])
    assert sum(len(meal["dishes"]) for meal in head.timed("cards/days", trip_id=trip)) == SERVINGS
    lines = head.timed("loads/list", trip_id=trip)["lines"]
    assert len(lines) == MENU * INGREDIENTS
    head.timed("loads/set_found", food=lines[-1]["id"], id=trip, is_found=True)
    head.timed("meals/set_riders", time=times[0], id=trip, riders=199)
    head.timed("meals/take_out", id=trip, time=times[0], recipe=menu[0])
    head.timed("meals/serve", id=trip, time=times[0], recipe=menu[0])
    check_pots(head, trip)


def check_pots(head, trip):
    """Gives every serving the last pot that's packed, which isn't the one that's suggested."""
    planned = head.call("trips/one", id=trip)
    pot = planned["packed"][-1]["id"]
    servings = [(meal["time"], dish) for meal in planned["meals"] for dish in meal["dishes"]]
    for at, (when, dish) in enumerate(servings):
        call = head.timed if at == SERVINGS - 1 else head.call
        call("meals/choose_pot", id=trip, time=when, recipe=dish, pot=pot)
    days = head.timed("cards/days", trip_id=trip)
    assert [dish["chosen"]["id"] for meal in days for dish in meal["dishes"]] == [pot] * SERVINGS
    head.timed("loads/list", trip_id=trip)


def check_largest(head):
    vessels = fill_shelf(head, "997", "991")
    trip = plan_trip(head, vessels, vessels[::VESSELS // PACKED], "999", serves=7)
    assert len(head.timed("comparisons/list")) == COMPARISONS
    assert len(head.timed("shelf/overview")["groups"][0]) == VESSELS
    assert len(head.timed("shelf/profile", id=vessels[0])["equivalents"]) == VESSELS - 1
    assert len(head.timed("cards/menu", trip_id=trip)) == MENU
    check_meals(head, trip)


def check_longest_search(head):
    """With vessels of almost one size, 12¼ is just over 2% out, so every way has to be tried."""
    packed = fill_shelf(head, "998.9", "998 7/8")[:PACKED]
    trip = plan_trip(head, packed, packed, "12 1/4", serves=200)
    assert len(head.timed("cards/menu", trip_id=trip)) == MENU
    check_meals(head, trip)


def check_longest_potfuls(head):
    """The same, with two potfuls whose 6⅛ has to be searched for too."""
    packed = fill_shelf(head, "998.9", "998 7/8")[:PACKED]
    check_meals(head, plan_trip(head, packed, packed, "12 1/4", serves=200, potted="1 1/2"))


def check_long_query(head):
    """Any cook can send this, and other requests on its core wait until it's answered."""
    details = {
        "title": "Shöl", "course": "main", "serves": 2, "ingredients": [{"id": 0, "name": "Salt"}],
    }
    for _ in range(RECIPES):
        head.call("recipes/add", details=details)
    trip = head.call("trips/add", name="Anywhere", riders=4)
    started = time.monotonic()
    assert head.timed("cards/book", trip_id=trip, search="ö" * 900_000, page=1)["cards"] == []
    assert time.monotonic() - started < 0.5


def wait_for(port):
    for _ in range(200):
        with socket.socket() as probe:
            if probe.connect_ex(("127.0.0.1", port)) == 0:
                return
        time.sleep(0.1)


def run(check):
    with socket.create_server(("127.0.0.1", 0)) as unused:
        port = unused.getsockname()[1]
    with tempfile.TemporaryDirectory() as folder:
        settings = {
            "PORT": str(port), "DATA": f"{folder}/data",
            "ADMIN_EMAIL": "head@example.com", "ADMIN_PASSWORD": "a-long-password",
        }
        server = subprocess.Popen(
            ["tmp/main"], env=os.environ | settings, stderr=subprocess.DEVNULL)
        try:
            wait_for(port)
            check(HeadCook(port))
        finally:
            server.terminate()
            server.wait()


run(check_long_query)
run(check_largest)
run(check_longest_search)
run(check_longest_potfuls)
