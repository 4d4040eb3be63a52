"""Opens the program's pages in Chromium."""
import os
import shutil
import subprocess
import sys
from pathlib import Path


def skip(reason):
    Path(os.environ["SKIP_FILE"]).write_text(reason)
    sys.exit()


def browse(path, option):
    if not shutil.which("chromium"):
        skip("Chromium isn't installed")

    # Chromium's own sandbox can't start in every container, and it only opens our own pages.
    command = ["chromium", "--headless", "--no-sandbox", "--user-data-dir=profile", option]
    address = Path(path).resolve().as_uri()
    return subprocess.run([*command, address], capture_output=True, check=True, timeout=120).stdout
