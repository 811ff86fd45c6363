#!/usr/bin/env python3
# Has a resident send the built server batches of requests that list made-up categories, and fails
# if any batch chooses something or adds 10 MB to the data.
import datetime, http.client, json, os, pathlib, re, subprocess, time, uuid

port = int(os.environ["PORT"])
log = pathlib.Path("server.log")


def eventually(find):
    for _ in range(600):
        if found := find():
            return found
        time.sleep(0.1)
    raise TimeoutError(log.read_text())


class Client:
    def __init__(self):
        self.connection, self.cookie = http.client.HTTPConnection("127.0.0.1", port), ""

    def post(self, path, body):
        self.connection.request("POST", f"/_calls/{path}", body, {
            "content-type": "application/json",
            "cookie": self.cookie,
            "idempotency-key": uuid.uuid4().hex,
        })
        reply = self.connection.getresponse()
        text = reply.read()
        assert reply.status == 200, (path, reply.status, text)
        if cookies := reply.headers.get_all("set-cookie"):
            self.cookie = "; ".join(cookie.split(";")[0] for cookie in cookies)
        return json.loads(text)

    def call(self, path, **arguments):
        return self.post(path, json.dumps(arguments))


def is_serving():
    try:
        http.client.HTTPConnection("127.0.0.1", port).connect()
        return True
    except ConnectionError:
        return False


def bytes_saved():
    return sum(file.stat().st_size for file in pathlib.Path("data").rglob("*") if file.is_file())


def check():
    eventually(is_serving)
    admin, ruth = Client(), Client()
    admin.call("account/sign_in", email="admin@example.com", password="a-long-password")
    account = dict(name="Ruth", email="ruth@example.com", password="a-long-password")
    ruth.call("account/join", **account, code=None)
    code = eventually(lambda: re.search(r"(?<![\w-])\w{4}-\w{4}-\w{4}(?![\w-])", log.read_text()))
    ruth.call("account/join", **account, code=code[0])

    home = admin.call(
        "apartments/add",
        details=dict(name="Willow 12", residents="Ruth"),
        moving_day=str(datetime.date.today() + datetime.timedelta(days=60)),
        first_options="typical",
    )
    admin.call("households/add", apartment_id=home, name="Ruth", email=account["email"])
    real = ruth.call("plans/get", apartment_id=home)["decisions"][0]["standing"]

    # The last two are near the 2 MB that a request may hold, so fewer of them are sent.
    batches = [(2000, 1, 60_000), (2000, 80, 60), (100, 1, 1_990_000), (100, 6500, 1)]
    for requests, categories, letters in batches:
        listed = [
            dict(real, category_id=str(number), category_name="x" * letters, terms=[])
            for number in range(categories)
        ]
        body, before = json.dumps(dict(apartment_id=home, listed=listed)), bytes_saved()
        for _ in range(requests):
            ruth.post("choices/take_standards", body)
        added = bytes_saved() - before
        print(f"{requests} requests of {categories} names of {letters} letters added {added} bytes")
        assert added < 10_000_000

    assert ruth.call("history/list", apartment_id=home, before=None)["entries"] == []


os.environ.update(
    DATA="data", ADMIN_EMAIL="admin@example.com", ADMIN_PASSWORD="a-long-password", SMTP="log"
)
with log.open("w") as output:
    server = subprocess.Popen([os.environ["PROGRAM"]], stdout=output, stderr=output)
try:
    check()
finally:
    server.terminate()
    server.wait()
