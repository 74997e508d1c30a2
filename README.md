# flowmap

Merges flows from one origin to many destinations into a branching tree of smooth bands, each as
wide as the amount it carries.
