"""Finds README.md's examples, so that the scripts run the very ones that it shows.
From a shell, `python3 readme.py WORDS LANGUAGE` prints one."""
import pathlib
import sys

README = (pathlib.Path(__file__).parent.parent / "README.md").read_text()


def blocks(text, language):
    return [block.split("```")[0] for block in text.split(f"```{language}\n")[1:]]


def example(words, language="sh"):
    """The first block in that language after those words."""
    return blocks(README.split(words, 1)[1], language)[0]


def recipes_in(heading):
    return blocks(README.split(f"\n## {heading}\n")[1].split("\n## ")[0], "sh")


if __name__ == "__main__":
    sys.stdout.write(example(*sys.argv[1:]))
