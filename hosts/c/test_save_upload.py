"""Runs the small caller, whose path is in SAVE_UPLOAD."""

import fcntl
import itertools
import os
import pathlib
import random
import re
import resource
import shlex
import signal
import subprocess
import tempfile
import termios
import time
import unittest
import urllib.parse

SAVE_UPLOAD = os.path.abspath(os.environ["SAVE_UPLOAD"])
CONTENT_TYPE = "multipart/form-data; boundary=xyz"
CLOSING = b"--xyz--\r\n"


def part(parameters, content):
    return b"--xyz\r\nContent-Disposition: form-data; %s\r\n\r\n%s\r\n" % (parameters, content)


def file(name, content):
    return part(b'name="f"; filename="%s"' % name, content)


def typed(parameters, content_type, content):
    return part(b"%s\r\nContent-Type: %s" % (parameters, content_type), content)


NESTED = "save_upload: a field has nested parts, which aren't saved\n"
TWO_FILES = file(b"a.txt", b"one") + file(b"b.txt", b"two")
FILE_AND_FIELD = file(b"a.txt", b"hello!") + part(b'name="t"', b"ok") + CLOSING


def launch(arguments, **options):
    pipes = dict.fromkeys(["stdin", "stdout", "stderr"], subprocess.PIPE)
    return subprocess.Popen([SAVE_UPLOAD, *arguments], **pipes | options)


def finish_in_bytes(run, body=None):
    """Sends the rest of a run's input, and returns its exit code and its two streams."""
    with run:
        try:
            printed, errors = run.communicate(body, timeout=60)
        finally:
            run.kill()
    return run.returncode, printed or b"", errors or b""


def finish(run, body=None):
    """The same, for streams that have to be UTF-8."""
    code, printed, errors = finish_in_bytes(run, body)
    return code, printed.decode(), errors.decode()


def unescape(text):
    return re.sub(rb"\\x([0-9a-f]{2})", lambda found: bytes.fromhex(found[1].decode()), text)


def limit_descriptors(count):
    resource.setrlimit(resource.RLIMIT_NOFILE, (count, count))


def limit_file_size(size):
    signal.signal(signal.SIGXFSZ, signal.SIG_IGN)
    resource.setrlimit(resource.RLIMIT_FSIZE, (size, size))


class CallerTest(unittest.TestCase):
    """Gives each test an empty folder, and ways to run the caller on it."""

    def setUp(self):
        temporary = tempfile.TemporaryDirectory()
        self.addCleanup(temporary.cleanup)
        self.top = pathlib.Path(temporary.name)
        self.folder = self.top / "uploads"
        self.folder.mkdir()

    def arguments(self, limits="", content_type=CONTENT_TYPE):
        return [*shlex.split(limits), self.folder, content_type]

    def save(self, body, content_type=CONTENT_TYPE, limits="", **options):
        """Returns a run's exit code, what it printed and what it reported."""
        return finish(launch(self.arguments(limits, content_type), **options), body)

    def save_bytewise(self, body, limits=""):
        return finish(self.start(body, limits, is_bytewise=True))

    def start(self, body, limits="", is_bytewise=False):
        """Starts a run, and returns once it has dealt with `body` and is waiting for more."""
        run = launch(self.arguments(limits))
        self.addCleanup(run.__exit__, None, None, None)
        self.addCleanup(run.kill)

        # It only reads again after a push, so the last byte is sent by itself.
        for piece in [bytes([byte]) for byte in body] if is_bytewise else [body[:-1], body[-1:]]:
            run.stdin.write(piece)
            run.stdin.flush()
            deadline = time.monotonic() + 60
            while fcntl.ioctl(run.stdin, termios.FIONREAD, bytes(4)) != bytes(4):
                self.assertLess(time.monotonic(), deadline)
                time.sleep(0.001)
        return run

    def files(self):
        """Returns what's in the folder. Nothing may have been put beside it."""
        self.assertEqual(list(self.top.iterdir()), [self.folder])
        return {path.name: path.read_bytes() for path in self.folder.iterdir()}

    def take_files(self):
        """Returns the same, and empties the folder for the test's next run."""
        files = self.files()
        for name in files:
            (self.folder / name).unlink()
        return files


class Printing(CallerTest):
    """What it prints for a field, and that no client can forge a line."""

    def printed_lines(self, body, **options):
        """Returns the lines of standard output, as bytes."""
        _, printed, _ = finish_in_bytes(launch(self.arguments(), **options), body)
        return printed.splitlines()

    def assert_saved_lines_are_true(self, lines):
        said = [line.removeprefix(b"saved ") for line in lines if re.match(rb"saved \d", line)]
        self.assertEqual(sorted(said), sorted(map(os.fsencode, self.files())))

    def test_a_field_takes_one_line(self):
        fields = {
            "t": "x\nsaved 1-b",
            "saved 1-b": "\x1b[2J",
            "path": "C:\\new\r\n\0\x7f",
            "café": "a = é",
        }
        lines = [
            r"t = x\x0asaved 1-b",
            r"saved\x201-b = \x1b[2J",
            r"path = C:\x5cnew\x0d\x0a\x00\x7f",
            "café = a = é",
        ]
        body = b"".join(part(f'name="{name}"'.encode(), fields[name].encode()) for name in fields)
        for save in [self.save, self.save_bytewise]:
            self.assertEqual(save(body + CLOSING), (0, "\n".join(lines) + "\n", ""))

    def test_a_long_field_is_printed_whole(self):
        done = self.save(part(b"name=t", b"a\n" * 100_000) + CLOSING)
        self.assertTrue(done == (0, "t = " + r"a\x0a" * 100_000 + "\n", ""))

    def test_no_client_can_forge_a_line_and_each_field_reads_back(self):
        draw = random.Random(5)
        in_header = bytes(byte for byte in range(256) if byte not in b"\0\r\n")
        pieces = [b"saved", b" ", b"1-b", b"saved 1-b", b" = ", b"\\", b"\\x0a", b"%s", in_header]
        text = lambda choices: b"".join(draw.choices(choices, k=draw.randrange(4)))
        for _ in range(300):
            body, fields = b"", []
            for _ in range(draw.randrange(5)):
                name, value = text(pieces), text(pieces + [b"\0", b"\r", b"\n", b"\r\n--xy"])
                if draw.randrange(3) == 0:
                    encoded = urllib.parse.quote_from_bytes(value + b"a").encode()
                    body += part(b"name=f; filename*=utf-8''" + encoded, b"one")
                else:
                    body += part(b'name="%s"' % re.sub(rb'["\\]', rb"\\\g<0>", name), value)
                    fields.append((name, value))

            cut = body[: draw.randint(0, len(body))]
            self.assert_saved_lines_are_true(self.printed_lines(cut))
            lines = self.printed_lines(body + CLOSING)
            self.assert_saved_lines_are_true(lines)
            self.assertEqual(len(lines), len(fields) + len(self.take_files()), lines)
            for line, field in zip(lines, fields):
                name, value = line.split(b" = ", 1)
                self.assertEqual((unescape(name), unescape(value)), field)

                # A byte is escaped if it has to be, and only then.
                self.assertRegex(name, rb"^([!-[\]-~\x80-\xff]|\\x([01][0-9a-f]|20|5c|7f))*\Z")
                self.assertRegex(value, rb"^([ -[\]-~\x80-\xff]|\\x([01][0-9a-f]|5c|7f))*\Z")

    def test_no_report_splits_a_field_in_a_log_of_both_streams(self):
        # The value is longer than any buffer, and one of the shifts ends a buffer before `saved`.
        (self.folder / "1-taken").touch()
        for shift, ending in itertools.product(range(9), [
            file(b"..", b"one") + CLOSING,
            typed(b"name=f", b"multipart/mixed", b"one") + CLOSING,
            file(b"taken", b"one") + CLOSING,
            b"--xyz two",
            b"--xyz\r\n",
        ]):
            with self.subTest(shift=shift, ending=ending):
                value = b"a" * shift + b"saved 1-b" * 20_000
                body = part(b"name=t", value) + ending
                lines = self.printed_lines(body, stderr=subprocess.STDOUT)
                self.assertEqual([line[:9] for line in lines if re.match(rb"saved \d", line)], [])
                self.assertTrue(lines[0].startswith(b"t = " + value))


class Saving(CallerTest):
    """The files of a good form."""

    def test_prints_fields_and_saves_files_inside_the_folder(self):
        body = part(b"name=title", b"Hi") + file(b"../a.txt", b"\0\r\n--xy") + file(b"", b"")
        self.assertEqual(self.save(body + CLOSING), (0, "title = Hi\nsaved 1-a.txt\n", ""))
        self.assertEqual(self.files(), {"1-a.txt": b"\0\r\n--xy"})

    def test_a_file_is_whole_after_several_pauses(self):
        content = random.Random(1).randbytes(20 << 20).replace(b"\0", b"\r\n--xyz-!")
        self.assertEqual(self.save(file(b"big", content) + CLOSING), (0, "saved 1-big\n", ""))
        self.assertTrue(self.files() == {"1-big": content})

    def test_many_files_are_saved_in_order_with_few_descriptors(self):
        body = b"".join(file(b"f", b"%d" % n) + part(b"name=n", b"v") for n in range(1, 101))
        limit = lambda: limit_descriptors(10)
        lines = "n = v\n" * 100 + "".join(f"saved {n}-f\n" for n in range(1, 101))
        self.assertEqual(self.save(body + CLOSING, preexec_fn=limit), (0, lines, ""))
        self.assertEqual(self.files(), {f"{n}-f": b"%d" % n for n in range(1, 101)})


class FileNames(CallerTest):
    """Names that are too long, or of no use."""

    def test_a_file_with_no_usable_name_is_reported(self):
        body = file(b"...", b"one") + file(b"b", b"two") + CLOSING
        message = "save_upload: a file has no usable name\n"
        self.assertEqual(self.save(body), (1, "saved 1-b\n", message))
        self.assertEqual(self.files(), {"1-b": b"two"})

    def test_files_with_the_same_long_name_are_both_saved(self):
        sent, kept = ("写" * 100 + ".txt").encode(), "写" * 76 + ".txt"
        body = file(sent, b"one") + file(sent, b"two") + CLOSING
        self.assertEqual(self.save(body), (0, f"saved 1-{kept}\nsaved 2-{kept}\n", ""))
        self.assertEqual(self.files(), {f"1-{kept}": b"one", f"2-{kept}": b"two"})

    def test_a_name_is_cut_to_234_bytes_whatever_the_options(self):
        kept = "x" * 234
        for size, limits in [(234, ""), (235, ""), (16_000, "--max-file 3 --max-named t=1")]:
            with self.subTest(size=size):
                done = self.save(file(b"x" * size, b"one") + CLOSING, limits=limits)
                self.assertEqual(done, (0, f"saved 1-{kept}\n", ""))
                self.assertEqual(self.take_files(), {f"1-{kept}": b"one"})

    def test_a_cut_does_not_give_a_file_a_new_extension(self):
        body = file(b"a" * 230 + b".phpabcdefghijklmnop", b"hello") + CLOSING
        saved = "1-" + "a" * 230 + "_php"
        self.assertEqual(self.save(body), (0, f"saved {saved}\n", ""))
        self.assertEqual(self.files(), {saved: b"hello"})

    def test_every_file_is_either_saved_or_reported(self):
        draw = random.Random(2)
        keys = [b"filename=", b"filename*=utf-8''", b"filename*=latin1''", b"filename*0="]
        pieces = [b"a", b".", b" ", b"/", b"\\", b":", b"%", b"%2F", b"\xff", b"x" * 255]
        for _ in range(200):
            contents = [b"file %d" % n * draw.choice([1, 20_000]) for n in range(draw.randrange(4))]
            names = [b"".join(draw.choices(pieces, k=draw.randrange(4))) for _ in contents]
            heads = [b"name=f; " + draw.choice(keys) + name for name in names]
            code, _, errors = self.save(b"".join(map(part, heads, contents)) + CLOSING)

            saved = self.take_files()
            lost = set(contents) - set(saved.values())
            self.assertEqual(len(saved) + len(lost), len(contents), heads)
            self.assertEqual((code, errors.count("\n")), (1 if lost else 0, len(lost)), heads)


class NestedParts(CallerTest):
    """Parts whose type begins with `multipart/`."""

    def test_a_field_with_nested_parts_is_skipped_and_reported(self):
        body = typed(b"name=f", b"Multipart/Mixed; boundary=C", b"hello")
        body += typed(b"name=g; filename=page.mht", b"multipart/related", b"hello") + CLOSING
        ways = [self.save, self.save_bytewise]
        for save, limits in itertools.product(ways, ["", "--max-field 0"]):
            with self.subTest(save=save.__name__, limits=limits):
                done, files = save(body, limits=limits), self.take_files()
                self.assertEqual(done, (1, "saved 1-page.mht\n", NESTED))
                self.assertEqual(files, {"1-page.mht": b"hello"})

    def test_a_part_of_any_type_is_saved_printed_or_reported(self):
        draw = random.Random(4)
        nested = [b"multipart/mixed; boundary=C", b"multipart/form-data", b"multipart/"]
        others = [b"", b"text/plain", b"multipart", b"multiparts/a", b"a/b; c=multipart/mixed"]
        for _ in range(200):
            body, printed, reported, files = b"", "", "", {}
            for n in range(draw.randrange(5)):
                kind, content = draw.choice(nested + others), draw.choice([b"", b"x" * 70_000])
                cased = bytes(map(draw.choice, zip(kind, kind.upper())))
                content_type = draw.choice([b"", b"\t", b"\r\n "]) + cased
                is_file = draw.choice([False, True])
                body += typed(b"name=n%d" % n + b"; filename=a" * is_file, content_type, content)
                if is_file:
                    files[f"{len(files) + 1}-a"] = content
                elif kind in nested:
                    reported += NESTED
                else:
                    printed += f"n{n} = {content.decode()}\n"

            printed += "".join(f"saved {name}\n" for name in files)
            done, heads = self.save(body + CLOSING), body.replace(b"x" * 70_000, b"x")
            self.assertEqual((done[0], done[2]), (1 if reported else 0, reported), heads)
            self.assertTrue(done[1] == printed and self.take_files() == files, heads)


class Refusals(CallerTest):
    """Forms that are refused or incomplete."""

    def test_a_refusal_says_why(self):
        message = "save_upload: the request's Content-Type isn't multipart/form-data\n"
        self.assertEqual(self.save(b"", "text/plain"), (1, "", message))
        message = "save_upload: a part's headers are larger than max_header_bytes\n"
        self.assertEqual(self.save(file(b"a" * 20_000, b"") + CLOSING), (1, "", message))

    def test_a_boundary_string_may_have_256_bytes_and_no_more(self):
        message = "the request's Content-Type is malformed, or has no usable boundary"
        refused = (1, "", f"save_upload: {message}\n")
        for size, wanted in [(256, (0, "t = hello\n", "")), (257, refused), (65_536, refused)]:
            with self.subTest(size=size):
                body = (part(b"name=t", b"hello") + CLOSING).replace(b"xyz", b"x" * size)
                self.assertEqual(self.save(body, CONTENT_TYPE.replace("xyz", "x" * size)), wanted)

    def test_a_file_that_is_cut_off_is_removed(self):
        message = "save_upload: the body ended before its closing boundary\n"
        body = file(b"a", b"one") + file(b"b", b"two")
        self.assertEqual(self.save(body), (1, "", message))
        self.assertEqual(self.files(), {})

    def test_a_file_that_a_refusal_cuts_off_is_removed(self):
        message = "save_upload: a boundary has other text after it on its line\n"
        body = file(b"a", b"one") + file(b"b", b"two\r\n--xyz three") + CLOSING
        self.assertEqual(self.save(body), (1, "", message))
        self.assertEqual(self.files(), {})

    def test_nothing_is_kept_of_a_form_with_an_encoded_file(self):
        encoded = part(b"name=f; filename=a.txt\r\nContent-Transfer-Encoding: base64", b"b25l")
        done = self.save(part(b"name=t", b"hello") + encoded + CLOSING)
        message = "save_upload: the form has an encoded part, in base64 or quoted-printable\n"
        self.assertEqual(done, (1, "t = hello\n", message))
        self.assertEqual(self.files(), {})

    def test_nothing_is_kept_of_a_form_that_is_not_accepted(self):
        refused = file(b"a.txt", b"one\r\n--xyz--two") + CLOSING
        for body in [refused, TWO_FILES, b"\xef\xbb\xbf" + TWO_FILES + CLOSING]:
            with self.subTest(body=body):
                self.assertEqual(self.save(body)[:2], (1, ""))
                self.assertEqual(self.files(), {})


class SystemFailures(CallerTest):
    """Reads and writes that fail."""

    def test_a_file_that_cannot_be_made_is_skipped(self):
        # The three standard streams and the folder take all four.
        body = file(b"a", b"hello") + part(b"name=t", b"hello") + CLOSING
        done = self.save(body, preexec_fn=lambda: limit_descriptors(4))
        self.assertEqual(done, (1, "t = hello\n", "save_upload: 1-a: Too many open files\n"))
        self.assertEqual(self.files(), {})

    def test_a_file_whose_final_name_is_taken_is_reported_and_replaces_nothing(self):
        (self.folder / "1-a").write_bytes(b"old")
        body = file(b"a", b"one") + file(b"b", b"two") + CLOSING
        self.assertEqual(self.save(body), (1, "saved 2-b\n", "save_upload: 1-a: File exists\n"))
        self.assertEqual(self.files(), {"1-a": b"old", "2-b": b"two"})

    def test_a_file_that_cannot_be_written_is_removed(self):
        # The last byte doesn't fit. The largest file also gets as far as a pause.
        for size in [100, 1 << 20, 8 << 20]:
            with self.subTest(size=size):
                body = file(b"a", b"x" * size) + file(b"b", b"two") + CLOSING
                done = self.save(body, preexec_fn=lambda: limit_file_size(size - 1))
                self.assertEqual(done, (1, "saved 2-b\n", "save_upload: 1-a: File too large\n"))
                self.assertEqual(self.take_files(), {"2-b": b"two"})

    def test_output_that_cannot_be_written_is_reported_and_loses_no_file(self):
        with open("/dev/full", "wb") as full:
            done = self.save(file(b"a", b"hello") + CLOSING, stdout=full)
        self.assertEqual(done, (1, "", "save_upload: standard output: No space left on device\n"))
        self.assertEqual(self.files(), {"1-a": b"hello"})

    def test_a_read_that_fails_keeps_nothing(self):
        # With the writer still open, a pipe that doesn't block fails the read after the body.
        reader, writer = os.pipe()
        self.addCleanup(os.close, reader)
        self.addCleanup(os.close, writer)
        os.set_blocking(reader, False)
        os.write(writer, TWO_FILES + b"--xyz--")
        self.assertEqual(self.save(None, stdin=reader)[:2], (1, ""))
        self.assertEqual(self.files(), {})


class FinalNames(CallerTest):
    """When a file gets its final name, despite kills and other runs."""

    def final_files(self):
        return {name: data for name, data in self.files().items() if re.match(r"\d+-", name)}

    def test_a_kill_leaves_no_final_name_and_does_not_hinder_the_next_run(self):
        run = self.start(file(b"a.txt", b"one") + file(b"b.txt", b"x" * (1 << 20))[:-2])
        run.kill()
        run.wait()
        self.assertEqual({name[:9] for name in self.files()}, {".partial."})
        self.assertEqual(self.save(TWO_FILES + CLOSING), (0, "saved 1-a.txt\nsaved 2-b.txt\n", ""))
        self.assertEqual(self.final_files(), {"1-a.txt": b"one", "2-b.txt": b"two"})

    def test_a_final_name_is_only_given_to_a_whole_file_of_an_accepted_form(self):
        draw = random.Random(3)
        damage = [b"\r\n--xyz--two", b"\r\n--xyz two", b"\r\n--xyz\r\nbad header\r\n\r\n"]
        for fate in ["whole", "cut", "damaged", "killed"] * 50:
            sizes = draw.choices([0, 1, 5000, 200_000], k=draw.randint(1, 3))
            sent = {f"{n}-f": draw.randbytes(size) for n, size in enumerate(sizes, 1)}
            contents = list(sent.values())
            if fate == "damaged":
                n = draw.randrange(len(contents))
                at = draw.randint(0, len(contents[n]))
                contents[n] = contents[n][:at] + draw.choice(damage) + contents[n][at:]
            body = b"".join(file(b"f", content) for content in contents) + b"--xyz--"
            size = draw.choice([draw.randrange(len(body)), len(body) - draw.randint(1, 12)])

            before = self.files()
            if fate == "killed":
                run = self.start((body + b"\r\n")[: size + draw.choice([0, 3])])
                run.kill()
                self.assertEqual((run.communicate()[0], self.final_files()), (b"", {}), sizes)
            elif fate == "whole":
                lines = "".join(f"saved {name}\n" for name in sent)
                self.assertEqual(self.save(body), (0, lines, ""), sizes)
                self.assertTrue(self.files() == before | sent, sizes)
                # The working files that kills left stay, since they mustn't hinder a later run.
                for name in sent:
                    (self.folder / name).unlink()
            else:
                done = self.save(body[:size] if fate == "cut" else body)
                self.assertEqual(done[:2], (1, ""), (fate, sizes))
                self.assertTrue(self.files() == before, (fate, sizes))

    def test_runs_that_share_a_folder_do_not_mix_or_replace_their_files(self):
        runs = [self.start(file(b"a", b"run %d" % n) + file(b"b%d" % n, b"two")) for n in range(4)]
        self.assertEqual(self.final_files(), {})
        self.assertEqual(runs.pop().communicate()[0], b"")
        for run in runs:
            run.stdin.write(CLOSING)
        for run in runs:
            run.stdin.close()

        codes = [run.wait(60) for run in runs]
        self.assertEqual(sorted(codes), [0, 1, 1])
        others = {f"2-b{n}": b"two" for n in range(3)}
        self.assertEqual(self.files(), {"1-a": b"run %d" % codes.index(0)} | others)


class Limits(CallerTest):
    """Forms within and over the limits that its options set."""

    def test_a_form_within_its_limits_is_saved(self):
        most = 2**63 - 1
        for limits in [
            "--max-file 2 --max-named f=6 --max-named a=b=1",
            f"--max-field 2 --max-parts 2 --max-file 6 --max-body 00{len(FILE_AND_FIELD)}",
            f"--max-body {most} --max-parts {most} --max-file {most} --max-field {most}",
            f"--max-named =0 --max-named f={most} --max-file 0",
        ]:
            with self.subTest(limits=limits):
                done = self.save(FILE_AND_FIELD, limits=limits)
                self.assertEqual(done, (0, "t = ok\nsaved 1-a.txt\n", ""))
                self.assertEqual(self.take_files(), {"1-a.txt": b"hello!"})

    def test_nothing_is_kept_of_a_form_over_a_limit(self):
        for limits, printed, message in [
            (f"--max-body {len(FILE_AND_FIELD) - 1}", "t = ok\n", "the body is too large"),
            ("--max-parts 1", "", "the form has too many parts"),
            ("--max-file 5", "", "a file is too large"),
            ("--max-field 1", "t = o", "a field is too large"),
            ("--max-named f=0", "", "a file is too large"),
        ]:
            with self.subTest(limits=limits):
                done = self.save(FILE_AND_FIELD, limits=limits)
                self.assertEqual(done, (1, printed, f"save_upload: {message}\n"))
                self.assertEqual(self.files(), {})

    def test_a_file_with_no_name_is_only_too_large_for_a_limit_of_zero(self):
        body = file(b"..", b"hello") + file(b"a", b"x") + CLOSING
        done = self.save(body, limits="--max-file 1")
        self.assertEqual(done, (1, "saved 1-a\n", "save_upload: a file has no usable name\n"))
        self.assertEqual(self.take_files(), {"1-a": b"x"})

        done = self.save(body, limits="--max-file 0")
        self.assertEqual(done, (1, "", "save_upload: a file is too large\n"))
        self.assertEqual(self.files(), {})

    def test_a_named_limit_is_split_at_the_last_equals_sign(self):
        done = self.save(part(b'name="a=b"', b"ok") + CLOSING, limits="--max-named a=b=1")
        self.assertEqual(done, (1, "a=b = o", "save_upload: a field is too large\n"))

    def test_a_file_is_too_large_after_a_pause_at_its_limit(self):
        body = file(b"big", b"x" * ((8 << 20) + 1)) + CLOSING
        done = self.save(body, limits=f"--max-file {8 << 20}")
        self.assertEqual(done, (1, "", "save_upload: a file is too large\n"))
        self.assertEqual(self.files(), {})


class Arguments(CallerTest):
    """How its arguments are read."""

    def test_bad_arguments(self):
        for arguments in [[], [self.folder], [self.top / "missing", CONTENT_TYPE]]:
            self.assertEqual(finish(launch(arguments), CLOSING)[:2], (2, ""))

    def test_the_folder_may_be_named_like_an_option(self):
        self.folder = self.folder.rename(self.top / "--max-file")
        run = launch(["--max-file", CONTENT_TYPE], cwd=self.top)
        self.assertEqual(finish(run, file(b"a", b"hello") + CLOSING), (0, "saved 1-a\n", ""))
        self.assertEqual(self.files(), {"1-a": b"hello"})

    def test_bad_limits(self):
        for limits in [
            "--max-file -1",
            "--max-file +1",
            "--max-file ' 1'",
            "--max-file ''",
            "--max-file 5k",
            "--max-file",
            "--max-file=1",
            "--max-files 1",
            "--max-body 9223372036854775808",
            "--max-named f",
            "--max-named f=",
            "--max-named f=-1",
            "--max-parts 1 --max-parts 2",
            "--max-named f=1 --max-named f=2",
        ]:
            for content_type in [CONTENT_TYPE, "text/plain"]:
                with self.subTest(limits=limits, content_type=content_type):
                    self.assertEqual(self.save(FILE_AND_FIELD, content_type, limits)[:2], (2, ""))
                    self.assertEqual(self.files(), {})
