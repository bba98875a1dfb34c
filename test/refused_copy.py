#!/usr/bin/env python3
"""A link that the browser won't copy is shown, with the count of decisions that it leaves out."""
from support.chromium import fresh_browser

with fresh_browser() as tab:
    tab.before_each_page("""
        navigator.clipboard.writeText = () => Promise.reject(new DOMException("", "NotAllowedError"))
        document.execCommand = () => false
    """)
    for year, code, addition in [
        ("1965: The Sunday night broadcast", "6-222", ""),
        ("1963: Live at the Regal", "6-22", " It leaves out 1 later decision."),
        ("1962: The hit single", "6-2", " It leaves out 2 later decisions."),
    ]:
        tab.visit("/?career=6-222")
        tab.click(year)
        tab.click("Copy a link")
        message = tab.run(f"{tab.element('.toast')}.textContent").removesuffix("×")
        link = f"http://127.0.0.1:{tab.host.server_port}/?career={code}"
        assert message == f"This browser wouldn't copy the link. It's {link}{addition}", message
