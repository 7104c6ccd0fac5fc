def render():
    return {{ page | quote }}
