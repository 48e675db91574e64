#!/bin/sh
# Runs the built command on calls far larger than real ones, and checks that the accounts add up.
set -e
python3 - "$PROGRAM" <<'END'
import json, subprocess, sys
from decimal import ROUND_HALF_UP, Decimal

count = 20_000
names = ["Owner"] + [f"Hirer {n}" for n in range(6)]
one_cause = {"weather": {name: 1 for name in names}}
a_cause_per_service = {f"c{n}": {names[n % 7]: 1, names[(n + 1) % 7]: 2} for n in range(count)}


def journal_of(title, causes, entries, hirers_commissions=()):
    owner, *hirers = [{"name": name, "tolerance": {"percent": 10}} for name in names]
    for hirer, rate in zip(hirers, hirers_commissions):
        hirer["commission"] = rate
    terms = {
        "estimate": [{"service": f"s{n}", "price": 100, "heading": "port"} for n in range(count)],
        "agreement": {
            "owner": owner,
            "hirers": hirers,
            "headings": {"port": {name: at + 1 for at, name in enumerate(names)}},
            "causes": causes,
        },
    }
    return json.dumps({"call": title, "currency": "USD", "terms": terms, "entries": entries})


def run(journal, *options):
    return subprocess.run([sys.argv[1], *options], input=journal, text=True, stdout=subprocess.PIPE, check=True).stdout


def latest_accounts(journal):
    return json.loads(run(journal, "--json"), parse_float=Decimal)[0]["accounts"]


def billed(n):
    return 90 + n % 61


# Each service is billed, credited and billed again, and each payment is moved to another party.
def billed_entries():
    def bill(vendor, number, n, amount):
        return {"type": "bill", "vendor": vendor, "number": number, "charges": [{"id": f"{n}", "amount": amount}]}

    entries = []
    for n in range(count):
        entries.append({"type": "payment", "party": names[n % 7], "reference": f"p{n}", "amount": 90})
        entries.append({"type": "actual", "id": f"{n}", "service": f"s{n}", "price": 101, "cause": "weather"})
    for n in range(count):
        if n % (count // 4) == 0:
            entries.append({"type": "issue"})
        entries.append(bill("Port", f"{n}", n, billed(n)))
    for n in range(count):
        entries.append({"type": "reversal", "party": names[n % 7], "reference": f"p{n}"})
        entries.append({"type": "payment", "party": names[(n + 1) % 7], "reference": f"p{n}", "amount": 90})
        entries.append({**bill("Port", f"C{n}", n, -billed(n)), "is_adjustment": True})
        entries.append(bill("Other", f"{n}", n, billed(n)))
    for name in names:
        entries.append({"type": "payment", "party": name, "reference": f"top-up {name}", "amount": 10**7})
        entries.append({"type": "refund", "party": name, "reference": f"refund {name}", "amount": 10**6})
    return entries + [{"type": "issue"}]


def check_bills_and_reversals():
    journal = journal_of("Large", one_cause, billed_entries())
    accounts = latest_accounts(journal)
    assert sum(account["charged"] + account["unapproved"] for account in accounts) == sum(map(billed, range(count)))
    assert sum(account["paid"] for account in accounts) == 90 * count + 9 * 10**6 * len(names)
    assert all(account["charged"] <= account["estimated"] * Decimal("1.1") for account in accounts)
    assert run(journal, "--all").count("Total charged") == 5 * len(names)


# The same call, with and without a commission for each hirer.
def check_commissions():
    rates = [1, 2.5, 3.33, 10, 99.99, 100]
    entries = billed_entries()
    plain = latest_accounts(journal_of("Large", one_cause, entries))
    commissioned = latest_accounts(journal_of("Large", one_cause, entries, hirers_commissions=rates))
    assert len(commissioned) == len(names) and commissioned[0] == plain[0]
    for account, without, rate in zip(commissioned[1:], plain[1:], rates):
        commission = (without["cost"] * Decimal(str(rate)) / 100).quantize(Decimal("0.01"), ROUND_HALF_UP)
        assert account["commission"] == commission and account["lines"] == without["lines"]
        assert account["charged"] + account["unapproved"] == without["cost"] + commission
        assert account["charged"] <= without["estimated"] + without["tolerance"]


# Each service has two parts, and one more service has a part for every cause. After an account,
# corrections remove half of the parts.
def check_parts():
    def divided(kind, name, quantity, causes):
        parts = [{"cause": f"c{n % count}", "quantity": 1} for n in causes]
        return {"type": kind, "id": name, "service": name, "quantity": quantity, "price": 1000, "parts": parts}

    entries = [divided("actual", "launch", count, reversed(range(count)))]
    entries += [divided("actual", f"s{n}", 3, [n + 1, n]) for n in range(count)]
    entries += [{"type": "issue"}, divided("correction", "launch", count // 2, range(0, count, 2))]
    entries += [divided("correction", f"s{n}", 3, [n + 1, n + 2]) for n in range(count)]

    accounts = latest_accounts(journal_of("Parts", a_cause_per_service, entries))
    assert sum(account["cost"] for account in accounts) == 1000 * (count + 1)
    lines = [line for account in accounts for line in account["lines"]]
    assert sum(line["share"] - line["share_before"] for line in lines) == 0

    # Two parties see each part. A service's kept part now gets the odd cent, so it's listed too,
    # except for the last two services, whose causes wrap around.
    assert len(lines) == 2 * (count + 3 * count - 2)


# Each service has a cause, a discount and a consent. After an account, every cause is corrected and
# every consent is withdrawn.
def check_causes_and_withdrawals():
    def caused(kind, n, cause):
        return {"type": kind, "id": f"{n}", "service": f"s{n}", "quantity": 2, "price": 150, "cause": f"c{cause % count}"}

    entries = [caused("actual", n, n) for n in range(count)]
    entries += [{"type": "consent", "party": names[n % 7], "reference": f"M-{n}", "amount": 150} for n in range(count)]
    entries += [{"type": "issue"}] + [caused("correction", n, n + 1) for n in range(count)]
    entries += [{"type": "withdrawal", "party": names[n % 7], "reference": f"M\u2011{n}"} for n in range(count)]
    journal = journal_of("Causes", a_cause_per_service, entries)

    accounts = latest_accounts(journal)
    assert all(account["consented"] == 0 for account in accounts)
    assert all(account["charged"] == account["estimated"] + account["tolerance"] for account in accounts)
    lines = [line for account in accounts for line in account["lines"]]
    assert sum(line["share_before"] for line in lines if line["cost"]["actual"] == 0) == 75 * count
    assert sum(line["share"] for line in lines if line["share_before"] == 0) == 75 * count
    assert len(lines) == 4 * count and run(journal).count("extra: c") == 4 * count


check_bills_and_reversals()
check_commissions()
check_parts()
check_causes_and_withdrawals()
END
