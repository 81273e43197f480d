expect epitaph(0) == "The Walker, who was spared"
expect epitaph(1) == "The Walker, who bore 1 crossing and let go of nothing"
