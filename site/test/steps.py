"""What the scripts that play whole days have in common."""


def hurry(tab):
    """Has the frames' clock run ten times as fast, so that a sweep takes about a second."""
    tab.before_each_page("""{
      const nextFrame = requestAnimationFrame
      window.requestAnimationFrame = draw => nextFrame(now => draw(10 * now))
    }""")


def wait_frames(tab, count):
    tab.evaluate(f"""(async () => {{
      for (let frame = 0; frame < {count}; frame++) await new Promise(requestAnimationFrame)
    }})()""")


def press(tab, *keys):
    for key in keys:
        for type in ["keyDown", "keyUp"]:
            tab.call("Input.dispatchKeyEvent", type=type, key=key)
    wait_frames(tab, 2)


def click(tab, selector):
    tab.evaluate(f"document.querySelector('{selector}').click()")
    wait_frames(tab, 2)


def texts(tab, selector):
    return tab.evaluate(f"[...document.querySelectorAll('{selector}')].map(it => it.innerText)")


def finish_sweep(tab):
    tab.wait_until("document.querySelector('.fan').ariaDisabled != 'true'")
