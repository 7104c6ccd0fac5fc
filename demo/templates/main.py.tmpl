{% slot imports %}

def main():
    app = {"name": {{ name | quote }}}
    {% slot setup %}
    print(*app)

main()
